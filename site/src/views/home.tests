import test_tabs { css, open_tab }

with test_tabs

test "each sample ticket opens at a diagnosis that explains its complaint" {
  expected: List<(Str, Str)> = [
    ("The Harbor dock is too slow to share", "Replug what's already on the desk"),
    (
      "The DisplayPort-to-HDMI cable is the wrong way round",
      "Take one HDMI cable from the cupboard",
    ),
    ("The Pebble travel hub passes only one picture", "Replug what's already on the desk"),
    ("The USB-C charging cable carries no video", "Take one USB-C video cable from the cupboard"),
    (
      "The Finch Air's rear USB-C socket passes only one picture",
      "Buy one Beacon graphics dock, for $139",
    ),
    ("The HDMI splitter passes only one picture", "Replug what's already on the desk"),
  ]

  tab = open_tab("/")
  expect tab.count(css(".samples li")) == expected.size
  for at, sample in Sample.all {
    tab.click("Ticket from {sample.caller}")
    expect tab.texts(css("h1, #fix h2")) == [expected[at].0, expected[at].1]
    expect tab.count(css("#verdict .alert")) == 0
    tab.click("Trace another desk")
  }
}
