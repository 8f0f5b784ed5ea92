{"market":{"stall":{"trays":[{"id":70,"kind":"apple","age":151,"exposure":4779},{"id":76,"kind":"apple","age":142,"exposure":10271},{"id":82,"kind":"apple","age":133,"exposure":26415},{"id":88,"kind":"apple","age":3,"exposure":822},{"id":24,"kind":"apple","age":765,"exposure":181909},{"id":30,"kind":"apple","age":717,"exposure":129298},null,{"id":41,"kind":"apple","age":621,"exposure":51518},{"id":46,"kind":"apple","age":573,"exposure":33631},{"id":52,"kind":"apple","age":525,"exposure":14621},{"id":58,"kind":"apple","age":477,"exposure":3037},{"id":64,"kind":"apple","age":429,"exposure":397},{"id":71,"kind":"banana","age":150,"exposure":7018},{"id":77,"kind":"banana","age":141,"exposure":12403},{"id":87,"kind":"banana","age":5,"exposure":633},{"id":89,"kind":"banana","age":0,"exposure":0},null,null,null,null,{"id":47,"kind":"banana","age":573,"exposure":72426},{"id":53,"kind":"banana","age":525,"exposure":34168},{"id":59,"kind":"banana","age":477,"exposure":84},{"id":65,"kind":"banana","age":429,"exposure":0},{"id":72,"kind":"pear","age":148,"exposure":11006},{"id":78,"kind":"pear","age":139,"exposure":21269},{"id":83,"kind":"pear","age":130,"exposure":44482},null,{"id":26,"kind":"pear","age":765,"exposure":211747},null,null,{"id":43,"kind":"pear","age":621,"exposure":158806},{"id":48,"kind":"pear","age":573,"exposure":56507},{"id":54,"kind":"pear","age":525,"exposure":23840},{"id":60,"kind":"pear","age":477,"exposure":9},{"id":66,"kind":"pear","age":429,"exposure":11},{"id":73,"kind":"pear","age":146,"exposure":11531},{"id":79,"kind":"pear","age":137,"exposure":23283},{"id":84,"kind":"pear","age":127,"exposure":49398},{"id":21,"kind":"pear","age":813,"exposure":225783},{"id":27,"kind":"pear","age":765,"exposure":213242},null,null,null,{"id":49,"kind":"pear","age":573,"exposure":54585},{"id":55,"kind":"pear","age":525,"exposure":19982},{"id":61,"kind":"pear","age":477,"exposure":5637},{"id":67,"kind":"pear","age":429,"exposure":980},{"id":74,"kind":"banana","age":145,"exposure":8493},{"id":80,"kind":"banana","age":136,"exposure":19756},{"id":85,"kind":"banana","age":125,"exposure":46878},null,{"id":28,"kind":"banana","age":765,"exposure":261023},null,null,{"id":45,"kind":"banana","age":621,"exposure":127506},{"id":50,"kind":"banana","age":573,"exposure":69837},{"id":56,"kind":"banana","age":525,"exposure":26864},{"id":62,"kind":"banana","age":477,"exposure":7018},{"id":68,"kind":"banana","age":429,"exposure":1256},{"id":75,"kind":"orange","age":144,"exposure":4137},{"id":81,"kind":"orange","age":135,"exposure":9534},{"id":86,"kind":"orange","age":124,"exposure":20113},null,null,{"id":35,"kind":"orange","age":717,"exposure":75556},{"id":40,"kind":"orange","age":669,"exposure":63509},null,{"id":51,"kind":"orange","age":573,"exposure":27860},{"id":57,"kind":"orange","age":525,"exposure":10571},{"id":63,"kind":"orange","age":477,"exposure":3059},{"id":69,"kind":"orange","age":429,"exposure":400}],"covers":["bare","bare","bare","bare","bare","bare","gap","bare","bare","bare","bare","bare","bare","bare","bare","bare","bare","bare","bare","bare","bare","bare","bag","bare","bare","bare","bare","bare","bare","bare","bare","bare","bare","bare","bag","bare","bare","bare","bare","bare","bare","bare","bare","bare","bare","bare","bare","bare","bare","bare","bare","bare","bare","bare","bare","bare","bare","bare","bare","bare","bare","bare","bare","bare","bare","bare","bare","bare","bare","bare","bare","bare"],"air":{"gas":[20,38,100,260,541,476,112,582,557,329,80,21,22,51,152,341,454,400,428,792,981,703,13,0,40,101,249,523,614,405,444,739,700,393,4,1,45,128,302,621,671,400,392,570,621,315,113,22,42,113,285,577,718,388,434,855,860,507,185,43,21,62,132,230,256,181,196,285,266,166,67,21],"released":554937,"blown_away":532181},"next_id":90},"monkey":{"spot":24,"errand":{"fleeing":{"id":42,"kind":"banana","age":618,"exposure":122372}},"thefts":3,"is_due":false},"customers":[{"kind":"pear","wanted":3,"turn":186,"basket":[{"id":33,"kind":"pear","age":678,"exposure":169123},{"id":32,"kind":"pear","age":678,"exposure":166990},{"id":3,"kind":"pear","age":918,"exposure":140023}]},{"kind":"orange","wanted":2,"turn":189,"basket":[{"id":23,"kind":"orange","age":777,"exposure":82930},{"id":29,"kind":"orange","age":729,"exposure":77211}]},{"kind":"pear","wanted":3,"turn":192,"basket":[{"id":38,"kind":"pear","age":636,"exposure":157164},{"id":37,"kind":"pear","age":636,"exposure":155463},{"id":44,"kind":"pear","age":588,"exposure":132830}]},{"kind":"apple","wanted":1,"turn":195,"basket":[{"id":18,"kind":"apple","age":783,"exposure":185921}]},{"kind":"banana","wanted":1,"turn":198,"basket":[{"id":34,"kind":"banana","age":690,"exposure":193559}]},{"kind":"banana","wanted":2,"turn":201,"basket":[{"id":39,"kind":"banana","age":645,"exposure":150709},{"id":36,"kind":"banana","age":645,"exposure":142649}]}],"time":225,"coins":120,"streak":2},"forecast":{"mornings":[{"date":2,"orders":[{"kind":"banana","wanted":3,"filled":3},{"kind":"pear","wanted":3,"filled":3},{"kind":"apple","wanted":1,"filled":1},{"kind":"orange","wanted":3,"filled":3}]},{"date":3,"orders":[{"kind":"banana","wanted":6,"filled":3},{"kind":"pear","wanted":5,"filled":5},{"kind":"apple","wanted":3,"filled":3},{"kind":"orange","wanted":3,"filled":3}]},{"date":4,"orders":[{"kind":"banana","wanted":5,"filled":4},{"kind":"pear","wanted":5,"filled":5},{"kind":"apple","wanted":1,"filled":1},{"kind":"orange","wanted":3,"filled":2}]},{"date":5,"orders":[{"kind":"banana","wanted":6,"filled":0},{"kind":"pear","wanted":7,"filled":0},{"kind":"apple","wanted":2,"filled":2},{"kind":"orange","wanted":1,"filled":1}]}],"ripe_dates":[[24,2],[41,2],[46,2],[52,2],[53,2],[59,2],[43,2],[48,2],[54,2],[49,2],[55,2],[45,2],[50,2],[56,2],[62,2],[35,2],[40,2],[51,2],[57,2],[30,2],[58,3],[64,3],[83,3],[67,3],[85,3],[68,3],[86,3],[63,3],[69,3],[61,3],[84,3],[82,4],[71,4],[87,4],[89,4],[78,4],[66,4],[73,4],[79,4],[74,4],[81,4],[72,4],[70,5],[88,5],[75,5]]},"part_of_tick":0.16666666666666874,"is_stallholder_busy":true,"has_help":true,"stallholder":{"column":3,"hands_off_until":[0,0,0,0,0,0,0,0,0,0,0,0,0,0,0,0,0,0,0,0,0,0,0,0,0,0,0,0,0,0,0,0,0,0,0,0,0,0,0,0,0,0,0,0,0,0,0,0,0,0,0,0,0,0,0,0,0,0,0,0,0,0,0,0,0,0,0,0,0,0,0,0]},"is_forecast_stale":false}
