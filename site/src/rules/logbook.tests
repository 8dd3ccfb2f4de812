import ./week { Day }

test "fewer honks win, and time breaks a tie" {
  var logbook = Logbook()
  for (honks, seconds_left) in [(9, 30), (3, 5), (3, 8), (3, 6), (4, 40)] {
    logbook.enter(:weekday(:monday), Score { honks, seconds_left })
  }

  expect logbook.best(:weekday(:monday)) == Score { honks: 3, seconds_left: 8 }
  expect Day.all.map(day => logbook.stars(:weekday(day))) == [2, 0, 0, 0, 0]
}

test "a star is earned right up to its limit" {
  expect [0, 2, 3, 15, 16].map(honks => Day.monday.route().limits.stars_for(honks))
    == [3, 3, 2, 2, 1]
}

test "a saved best that no round could earn is ignored and replaced, and the other days are kept" {
  (honks, seconds) = each((-7, 30), (-1, 30), (0, -1), (0, 121))
  var logbook = json.decode<Logbook>(
    `{"scores":{"friday":{"honks":0,"seconds_left":0},"monday":`
      + json.encode(Score { honks, seconds_left: seconds })
      + `}}`
  )
  expect logbook.best(:weekday(:monday)) is none
  expect Day.all.map(day => logbook.stars(:weekday(day))) == [0, 0, 0, 0, 3]

  logbook.enter(:weekday(:monday), Score { honks: 50, seconds_left: 42 })
  expect logbook.best(:weekday(:monday)) == Score { honks: 50, seconds_left: 42 }
  expect logbook.best(:weekday(:friday)) == Score { honks: 0, seconds_left: 0 }
}

test "one malformed entry is ignored, and costs neither those before it nor those after" {
  damaged = each(
    `{"honks":"many","seconds_left":9}`,
    `{"honks":many,"seconds_left":9}`,
    `{"honks":2.5,"seconds_left":9}`,
    `{"honks":99999999999999999999999,"seconds_left":9}`,
    `{"honks":{"many":[]},"seconds_left":9}`,
    `{"honks":"}{","seconds_left":9}`,
    `{"honks":12,"seconds_left":9,`,
    `{"honks":12}`,
    `"honks":12,"seconds_left":9}`,
    `[12,9]`,
    `"many`,
    `null`,
    "",
  )

  var entries: List<Text> = [
    `"monday":{"honks":2,"seconds_left":9}`,
    ` "tuesday" : { "honks": 7, "seconds_left": 3 } `,
  ]
  entries.insert(each(0..3), `"friday":` + damaged)
  logbook = read_logbook(`{"scores":{` + entries.join(",") + `}}`) else panic("nothing was read")
  expect Day.all.map(day => logbook.stars(:weekday(day))) == [3, 2, 0, 0, 0]
  expect logbook.best(:weekday(:tuesday)) == Score { honks: 7, seconds_left: 3 }
}

test "text with no whole entry in it isn't a logbook" {
  expect read_logbook(each("", "[nonsense", `{"scores":{"monday":{"seconds_left":9,"honks":1`))
    is none
}

test "a lane keeps its best as a day does, beside the bests that were already saved" {
  var logbook = read_logbook(
    `{"scores":{"monday":{"honks":2,"seconds_left":9},"friday":{"honks":12,"seconds_left":9}}}`
  ) else panic("unread")
  for honks in [90, 0, 50] { logbook.enter(:weekend(5), Score { honks, seconds_left: 4 }) }
  expect Day.all.map(day => logbook.stars(:weekday(day))) == [3, 0, 0, 0, 2]

  damaged = read_logbook(json.encode(logbook).replace("12", `"many"`)) else panic("unread")
  expect Day.all.map(day => damaged.stars(:weekday(day))) == [3, 0, 0, 0, 0]
  expect damaged.stars(:weekend(5)) == 3 and damaged.stars(:weekend(55)) == 0
}

test "Weekend offers the lowest lane without a star, or lane 1 if all have one" {
  var logbook = Logbook()
  expect logbook.next_lane() == 1
  (missing, score) = (each(2, 999), Score { honks: 200, seconds_left: 0 })
  for number in 1..=999 {
    if number != missing { logbook.enter(:weekend(number), score) }
  }

  expect logbook.next_lane() == missing
  logbook.enter(:weekend(missing), score)
  expect logbook.next_lane() == 1
}
