// Which of a stage's two parts is C1.
import server/scenarios
import ../forms { Field }
import ../main { with_server }
import ./builder { column, matched_to, nominals, pairs, sign_up, two_ends, upload }

test "two parts that fit either way round go in as they were designed" with scenarios {
  with_server(() => {
    design = matched_to("20") + nominals("11nF", "10nF") + [("tolerance", "10")]
    made = upload(sign_up("ann"), design, "1,11000\n2,10000")
    expect pairs(made) == [(1, 2)] and column(made, "stages", "ratio") == "1.100000"
  })
}

test "the order with less error is used, with or without stages_wanted" with scenarios {
  with_server(() => {
    ann = sign_up("ann")
    wanted: Field = ("stages_wanted", each("", "1"))
    rising = upload(ann, matched_to("1") + [wanted], "1,10000\n2,10100")
    expect pairs(rising) == [(1, 2)] and column(rising, "stages", "ratio") == "0.990099"
    falling = upload(ann, two_ends + [("ratio_max", "1.03"), wanted], "1,10000\n2,10100")
    expect pairs(falling) == [(2, 1)] and column(falling, "stages", "ratio") == "1.010000"

    wide: List<Field> = [("tolerance", "40"), ("ratio_min", "0.5"), ("ratio_max", "2")]
    tied = upload(ann, two_ends + wide + [("c1_nominal", "15nF"), wanted], "1,20000\n2,10000")
    expect pairs(tied) == [(2, 1)] and column(tied, "stages", "ratio") == "0.500000"
  })
}
