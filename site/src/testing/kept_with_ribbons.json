{"market":{"stall":{"trays":[null,null,null,null,{"id":24,"kind":"apple","age":738,"exposure":161659,"has_ribbon":false},{"id":30,"kind":"apple","age":690,"exposure":118177,"has_ribbon":false},null,{"id":41,"kind":"apple","age":594,"exposure":36908,"has_ribbon":false},{"id":46,"kind":"apple","age":546,"exposure":20699,"has_ribbon":false},{"id":52,"kind":"apple","age":498,"exposure":7577,"has_ribbon":false},{"id":58,"kind":"apple","age":450,"exposure":1452,"has_ribbon":false},{"id":64,"kind":"apple","age":402,"exposure":31,"has_ribbon":false},null,null,null,{"id":19,"kind":"banana","age":786,"exposure":277455,"has_ribbon":false},null,null,{"id":36,"kind":"banana","age":642,"exposure":144474,"has_ribbon":false},{"id":42,"kind":"banana","age":594,"exposure":100915,"has_ribbon":false},{"id":47,"kind":"banana","age":546,"exposure":48110,"has_ribbon":false},{"id":53,"kind":"banana","age":498,"exposure":18807,"has_ribbon":true},{"id":59,"kind":"banana","age":450,"exposure":1,"has_ribbon":false},{"id":65,"kind":"banana","age":402,"exposure":0,"has_ribbon":false},{"id":2,"kind":"pear","age":930,"exposure":136536,"has_ribbon":false},null,null,{"id":20,"kind":"pear","age":786,"exposure":208131,"has_ribbon":false},null,{"id":32,"kind":"pear","age":690,"exposure":206647,"has_ribbon":false},null,null,{"id":48,"kind":"pear","age":546,"exposure":42903,"has_ribbon":false},{"id":54,"kind":"pear","age":498,"exposure":15525,"has_ribbon":false},{"id":60,"kind":"pear","age":450,"exposure":0,"has_ribbon":false},{"id":66,"kind":"pear","age":402,"exposure":0,"has_ribbon":false},{"id":3,"kind":"pear","age":930,"exposure":130846,"has_ribbon":false},null,null,{"id":21,"kind":"pear","age":786,"exposure":202421,"has_ribbon":false},null,null,null,null,{"id":49,"kind":"pear","age":546,"exposure":40994,"has_ribbon":false},{"id":55,"kind":"pear","age":498,"exposure":12617,"has_ribbon":false},{"id":61,"kind":"pear","age":450,"exposure":3031,"has_ribbon":false},{"id":67,"kind":"pear","age":402,"exposure":357,"has_ribbon":false},null,null,null,{"id":22,"kind":"banana","age":786,"exposure":253276,"has_ribbon":false},{"id":28,"kind":"banana","age":738,"exposure":233318,"has_ribbon":false},{"id":34,"kind":"banana","age":690,"exposure":189309,"has_ribbon":false},{"id":39,"kind":"banana","age":642,"exposure":141864,"has_ribbon":false},{"id":45,"kind":"banana","age":594,"exposure":92265,"has_ribbon":false},{"id":50,"kind":"banana","age":546,"exposure":41946,"has_ribbon":false},{"id":56,"kind":"banana","age":498,"exposure":13209,"has_ribbon":true},{"id":62,"kind":"banana","age":450,"exposure":2838,"has_ribbon":false},{"id":68,"kind":"banana","age":402,"exposure":369,"has_ribbon":false},null,null,null,null,null,{"id":35,"kind":"orange","age":690,"exposure":63855,"has_ribbon":false},{"id":40,"kind":"orange","age":642,"exposure":43036,"has_ribbon":false},null,{"id":51,"kind":"orange","age":546,"exposure":10299,"has_ribbon":false},{"id":57,"kind":"orange","age":498,"exposure":4310,"has_ribbon":false},{"id":63,"kind":"orange","age":450,"exposure":1181,"has_ribbon":false},{"id":69,"kind":"orange","age":402,"exposure":19,"has_ribbon":false}],"covers":["bare","bare","bare","bare","bare","bare","gap","bare","bare","bare","bare","bare","bare","bare","bare","bare","bare","bare","bare","bare","bare","bare","bag","bare","bare","bare","bare","bare","bare","cloth","cloth","cloth","bare","bare","bag","bare","bare","bare","bare","bare","bare","cloth","cloth","cloth","bare","bare","bare","bare","bare","bare","bare","bare","bare","bare","bare","bare","bare","bare","bare","bare","bare","bare","bare","bare","bare","bare","bare","gap","bare","bare","bare","bare"],"air":{"gas":[50,111,257,525,712,695,169,553,430,207,45,4,134,183,379,793,791,1242,1225,1209,900,481,1,0,348,262,398,740,716,2916,2912,2846,679,311,0,0,348,264,404,780,780,2878,2885,2830,639,247,69,21,133,178,385,886,1095,1249,1231,1081,753,327,84,21,44,87,166,313,391,414,355,106,190,101,31,1],"released":517355,"blown_away":472364},"next_id":70},"monkey":{"spot":11,"errand":"resting","thefts":2,"raids_given_up":0,"is_due":false},"customers":[{"kind":"pear","wanted":3,"turn":186,"basket":[{"id":27,"kind":"pear","age":726,"exposure":169892,"has_ribbon":false},{"id":26,"kind":"pear","age":726,"exposure":169449,"has_ribbon":false},{"id":37,"kind":"pear","age":630,"exposure":167448,"has_ribbon":false}]},{"kind":"orange","wanted":2,"turn":189,"basket":[{"id":23,"kind":"orange","age":777,"exposure":82491,"has_ribbon":false},{"id":29,"kind":"orange","age":729,"exposure":75832,"has_ribbon":false}]},{"kind":"pear","wanted":3,"turn":192,"basket":[{"id":38,"kind":"pear","age":636,"exposure":174598,"has_ribbon":false},{"id":43,"kind":"pear","age":588,"exposure":160183,"has_ribbon":false},{"id":44,"kind":"pear","age":588,"exposure":159555,"has_ribbon":false}]},{"kind":"apple","wanted":1,"turn":195,"basket":[{"id":18,"kind":"apple","age":783,"exposure":186507,"has_ribbon":false}]},{"kind":"banana","wanted":1,"turn":198,"basket":[{"id":31,"kind":"banana","age":690,"exposure":201286,"has_ribbon":false}]},{"kind":"banana","wanted":2,"turn":201,"basket":[]}],"time":198,"coins":122,"streak":1,"cook":{"rosettes":0,"misses":0,"due":354}},"forecast":{"mornings":[{"date":1,"orders":[{"kind":"banana","wanted":3,"filled":3},{"kind":"pear","wanted":6,"filled":6},{"kind":"apple","wanted":1,"filled":1},{"kind":"orange","wanted":2,"filled":2}]},{"date":2,"orders":[{"kind":"banana","wanted":3,"filled":3},{"kind":"pear","wanted":3,"filled":3},{"kind":"apple","wanted":1,"filled":1},{"kind":"orange","wanted":3,"filled":3}]},{"date":3,"orders":[{"kind":"banana","wanted":6,"filled":2},{"kind":"pear","wanted":5,"filled":3},{"kind":"apple","wanted":3,"filled":3},{"kind":"orange","wanted":3,"filled":3}]},{"date":4,"orders":[{"kind":"banana","wanted":5,"filled":0},{"kind":"pear","wanted":5,"filled":0},{"kind":"apple","wanted":1,"filled":1},{"kind":"orange","wanted":3,"filled":0}]}],"ripe_dates":[[18,1],[24,1],[30,1],[19,1],[31,1],[36,1],[42,1],[2,1],[20,1],[26,1],[32,1],[37,1],[43,1],[3,1],[21,1],[27,1],[38,1],[44,1],[22,1],[28,1],[34,1],[39,1],[45,1],[23,1],[29,1],[35,1],[40,1],[41,2],[46,2],[52,2],[53,2],[59,2],[48,2],[54,2],[49,2],[55,2],[50,2],[56,2],[62,2],[51,2],[57,2],[60,2],[58,3],[64,3],[61,3],[67,3],[68,3],[63,3],[69,3]],"best_times":[[2,73],[20,76],[28,80],[3,83],[21,83],[23,85],[18,90],[31,113],[26,114],[27,118],[32,122],[29,122],[34,123],[33,124],[24,133],[37,140],[38,140],[43,152],[44,153],[36,160],[39,162],[35,162],[30,188],[42,198],[45,204],[40,214],[47,248],[50,260],[48,268],[49,274],[53,291],[41,306],[56,314],[54,319],[46,332],[51,332],[55,337],[59,358],[60,365],[62,366],[57,369],[52,374],[61,407],[68,442],[58,445],[63,457],[64,541]],"outlook":{"time":354,"is_filled":true,"findings":[[53,"best"],[56,"best"]]}},"part_of_tick":0.49999999999999667,"is_stallholder_busy":false,"has_help":false,"stallholder":{"column":0,"hands_off_until":[0,0,0,0,0,0,0,0,0,0,0,0,0,0,0,0,0,0,0,0,0,468,0,0,0,0,0,0,0,0,0,0,0,0,0,0,0,0,0,0,0,0,0,0,0,0,0,0,0,0,0,0,0,0,0,0,0,468,0,0,0,0,0,0,0,0,0,0,0,0,0,0]},"is_forecast_stale":false}