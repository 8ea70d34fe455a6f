const morning = "2026-05-30T07:00:00+02:00"
const noon = "2026-05-30T12:00:00+02:00"

expect parse(each("", "  ", "BIRDS A B C")) fails :unknown_command
expect parse("ARRIVAL A Bourges {morning} {noon}") fails :bad_arguments
expect parse("ARRIVAL A share=1 {morning} {noon} 5") fails :bad_race
expect parse("ARRIVAL A Bourges 07:00 {noon} 5") fails :bad_time
expect parse("ARRIVAL A Bourges {morning} 2026-05-30T12:00:00 5") fails :bad_time

expect parse(
  "ARRIVAL A Bourges {morning} {noon} {each("0", "-5", "1.5", "20040001")}"
) fails :bad_distance

expect parse(
  "ARRIVAL A Bourges {noon} {each(morning, noon, "2026-05-30T10:00:00Z")} 5"
) fails :too_early

expect parse("WATCH {each("A+", "+A", "A+B+C", "-")} 1/2") fails :bad_ring
expect parse("WATCH a+A 1/2") fails :same_bird
expect parse("WATCH A 1/0") fails :bad_share
expect parse("{each("WATCH", "FOLLOW")} A 1/2 {each("AFTER", "SINCE 5")}") fails :bad_arguments
expect parse("UNWATCH {each("x", "-1", "99999999999999999999")}") fails :bad_number
expect parse("WATCH A 1/2 AFTER {Int.max_value()}") fails :bad_number
expect parse("{each("PEDIGREE", "UNWATCH")} {each("", "1 2")}") fails :bad_arguments
expect parse(" login\ta  pass phrase ") == :login("a  pass phrase")

test "a flight's time is right across midnight and a change of offset" {
  line = "ARRIVAL A Pau 2026-10-24T23:00:00+02:00 2026-10-25T08:00:00+01:00 900000"
  expect parse(line) is :arrival(_, _, flown) and flown.speed_text() == "1500.000"
}

test "the longest time that can be written has a speed" {
  line = "ARRIVAL A Pau 0000-01-01T00:00:00Z 9999-12-31T23:59:59Z 20040000"
  expect parse(line) is :arrival(_, _, flown) and flown.speed_text() == "0.004"
}
