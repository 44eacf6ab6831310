import csv
import ./samples { generated_panel, panel_of, row_of }

type Units = Decimal(2)
data Row is csv.Csv { pair: Int, side: Text, x: Units, y: Units, radius: Units }

test "the coordinates have a row for each dot" {
  pairs = [
    Pair { left: panel_of([(1205, 7007, 333)]), right: row_of(2, 50) },
    Pair { ..Pair.empty(), right: row_of(1, 900) },
  ]
  expect coordinates(pairs) == """
    pair,side,dot,x,y,radius
    1,left,1,12.05,70.07,3.33
    1,right,1,10.00,50.00,0.50
    1,right,2,20.00,50.00,0.50
    2,right,1,10.00,50.00,9.00

    """
}

test "the coordinates read back as the same dots" (left: [(u8, u8, u8)], right: [(u8, u8, u8)]) {
  pair = Pair { left: generated_panel(left), right: generated_panel(right) }
  rows = csv.decode<Row>(coordinates([Pair.empty(), pair]), ',')
  side = each(Side.all)
  found = rows.filter(row => row.pair == 2 and row.side == side.name)
  expect panel_of(found.map(row => (row.x.units, row.y.units, row.radius.units)))
    == pair.panel(side)
}
