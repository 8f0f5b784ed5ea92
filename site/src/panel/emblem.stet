// Small pictures for the chalkboard, each on a square of 24 by 24.
import ../rules/fruit { Kind }

pub table Drawing | color: Literal | body: Str                                         | lines: Str {
  banana          | "#ffd92e"      | "M5 5C1 15 11 24 22 17L21 15C13 16 8 12 8 5Z"     | "M6.5 5V2M6 9Q9 19 19 17"
  pear            | "#dfd85a"      | "M12 5C8 5 9 10 6.5 13C3 18 7 22.5 12 22.5S21 18 17.5 13C15 10 16 5 12 5Z" | "M12 6Q12 3 14 1.5"
  apple           | "#ee4238"      | "M12 7C6 3 1 9 4 16S10 21 12 21S17 23 20 16S18 3 12 7Z" | "M12 9Q11 5 14 2"
  orange          | "#ff9416"      | "M3 13A9 9 0 1 0 21 13A9 9 0 1 0 3 13Z"           | "M10.5 7H13.5M12 7V3"
  cloth           | "#9cc2f2"      | "M3 4Q12 6 21 4Q20 12 22 20Q12 18 2 20Q4 12 3 4Z" | "M9 6V18M15 6V18M4 10H20M4 15H20"
  bag             | "#d9a866"      | "M5 2L8.5 4L12 2L15.5 4L19 2L20 22H4Z"            | "M6 8H18M9 13H15V18H9Z"
  gap             | "#8fd8f0"      | "M3 3H21V21H3Z"                                   | "M3 7.5H21M3 12H21M3 16.5H21"
  ribbon          | "#c95cf0"      | "M12 9L4 3Q0 9 4 14L10 12L5 21L9 20L10 23L12 14L14 23L15 20L19 21L14 12L20 14Q24 9 20 3Z" | "M10 8H14V12H10Z"
  arrows          | "#f6f0df"      | "M12 1L16 6H13V11H18V8L23 12L18 16V13H13V18H16L12 23L8 18H11V13H6V16L1 12L6 8V11H11V6H8Z" | ""
}

pub table drawing_of(kind: Kind) -> Drawing {
  :banana => :banana
  :pear   => :pear
  :apple  => :apple
  :orange => :orange
}

pub view Emblem(drawing: Drawing) {
  <svg class="emblem" viewBox="0 0 24 24" aria-hidden="true">
    <path d={drawing.body} fill={drawing.color}/>
    <path d={drawing.lines} fill="none" stroke="#9a6534" stroke-width="1.5" stroke-linecap="round"/>
  </svg>
}
