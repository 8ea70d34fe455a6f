fn halved(times: Int) -> Share {
  var share = Share.whole()
  for _ in 0..times { share = Share.of_child(share, Share.nothing()) }
  share
}

fn minimum(word: Str) -> Minimum { Minimum.parse(word) else panic("not a minimum") }

expect Share.nothing().text() == "0/1"
expect Share.of_child(Share.whole(), Share.whole()).text() == "1/1"
expect Share.of_child(halved(1), halved(2)).text() == "3/8"
expect halved(70).text() == "1/1180591620717411303424"

expect Minimum.parse(each("", "1/", "/2", "0/0", "1/0", "3/2", "2", "-1/2", "0.5", "1/2/3")) is none
expect halved(2).reaches(minimum(each("1/4", "25/100", "1/5", "0")))

expect not halved(2)
  .reaches(minimum(each("1/3", "1", "250000000000000000001/1000000000000000000000")))

expect not Share.nothing().reaches(minimum("0"))
