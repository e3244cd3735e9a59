// Lifts pieces that stand on a grid, with the table that comes with the library.

import ../src/samples { file_of }
import ./helpers { lift, pieces }

test "a piece on a grid brings the grid, with just its own axes" {
  text = file_of([
    "#1=IFCCOLUMN('c',$,$,$,$,#2,$,$,$);",
    "#2=IFCGRIDPLACEMENT(#3,$);",
    "#3=IFCVIRTUALGRIDINTERSECTION((#4,#5),(0.,0.));",
    "#4=IFCGRIDAXIS('A',$,.T.);",
    "#5=IFCGRIDAXIS('1',$,.T.);",
    "#6=IFCGRIDAXIS('2',$,.T.);",
    "#7=IFCGRID('g',$,$,$,$,$,$,(#4),(#5,#6),$,$);",
  ])
  expect lift(text, pieces("c")).sources == [1, 2, 3, 4, 5, 7]
}

test "a piece on a triangular grid's V and W axes brings the grid" {
  text = file_of([
    "#1=IFCCOLUMN('c',$,$,$,$,#2,$,$,$);",
    "#2=IFCGRIDPLACEMENT(#3,$);",
    "#3=IFCVIRTUALGRIDINTERSECTION((#5,#6),(0.,0.));",
    "#4=IFCGRIDAXIS('U',$,.T.);",
    "#5=IFCGRIDAXIS('V',$,.T.);",
    "#6=IFCGRIDAXIS('W',$,.T.);",
    "#7=IFCGRID('g',$,$,$,$,#8,$,(#4),(#5),(#6),.TRIANGULAR.);",
    "#8=IFCLOCALPLACEMENT($,$);",
  ])
  expect lift(text, pieces("c")).sources == [1, 2, 3, 5, 6, 7, 8]
}

test "wherever two of a grid's axes cross, a piece brings that grid's placement and no other's" {
  axes = [[11, 12], [13, 14], [15, 16]]
  rows = each((0, 1), (0, 2), (1, 0), (1, 2), (2, 0), (2, 1))
  first = axes[rows.0][each(0..2)]
  second = axes[rows.1][each(0..2)]
  lines = [11, 12, 13, 14, 15, 16, 21, 22, 23].map(axis => "#{axis}=IFCGRIDAXIS($,$,.T.);") + [
    "#1=IFCCOLUMN('c',$,$,$,$,#2,$,$,$);",
    "#2=IFCGRIDPLACEMENT(#3,$);",
    "#3=IFCVIRTUALGRIDINTERSECTION((#{first},#{second}),(0.,0.));",
    "#18=IFCLOCALPLACEMENT($,$);",
    "#19=IFCGRID('ours',$,$,$,$,#18,$,(#11,#12),(#13,#14),(#15,#16),.TRIANGULAR.);",
    "#28=IFCLOCALPLACEMENT($,$);",
    "#29=IFCGRID('theirs',$,$,$,$,#28,$,(#21),(#22),(#23),.TRIANGULAR.);",
  ]
  sources = lift(file_of(lines.map(line => line[..])), pieces("c")).sources
  expect [first, second, 18, 19].all(number => sources.has(number))
  expect sources.all(number => number < 20)
}
