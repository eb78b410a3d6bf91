import ./sketch { sketch }

test "the map shows owners, floors and ladders" {
  expect map(sketch("e3:0:1 e2:1:2 d2:4:3 h7:2:1 e3=e4 e2=e3 d2=e2 h7=i7 h7=h6")) == """
        a     b     c     d     e     f     g     h     i
    1  ,,,    .     .     .     .     .     .     .    ,,,

    2  ,,,    .     .   [***]=[$$ ]   .     .     .    ,,,
                                H
    3  ,,,    .     .     .   [@  ]   .     .     .    ,,,
                                H
    4  ,,,    .     .     .   ( W )   .     .     .    ,,,

    5  ,,,    .     .     .     .     .     .     .    ,,,

    6  ,,,    .     .     .     .     .     .     .    ,,,
                                                  H
    7  ,,,    .     .     .     .     .     .   [%  ]= ,,,
    """
}
