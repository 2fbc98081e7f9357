// Reads tellings such as "mo>ann ann?bo", in which > is confirmed, ? is waiting and ! was confirmed
// and then canceled. Each is its own id.
pub fn tellings_from(text: Str) -> Tellings {
  var tellings = Tellings()
  for word in text.words() {
    sign = word.bytes.find_in(ascii_set(">?!")) else panic("{word} has no sign")
    tellings[word] = Telling {
      briefing_id: "b",
      teller_id: word[..sign],
      listener_id: word[sign + 1..],
      recorded_at: Moment.epoch(),
      confirmed_at: if word[sign] == '?' { none } else { Moment.epoch() },
      canceled: if word[sign] == '!' {
        Cancellation { by_id: "mo", at: Moment.epoch() }
      } else {
        none
      },
    }
  }

  tellings
}

fn steps_of(text: Str) -> Text {
  steps_from(tellings_from(text), "mo").map((person, step) => "{person}={step}").sorted().join(" ")
}

test "with no tellings, only the manager is covered" { expect steps_of("") == "mo=0" }

test "a chain stops after three steps, in whatever order it was recorded" {
  chain = each("mo>a a>b b>c c>d", "c>d b>c a>b mo>a")
  expect steps_of(chain) == "a=1 b=2 c=3 mo=0"
}

test "a telling that's waiting or canceled covers nobody, nor whoever they told" {
  expect steps_of(each("mo?a a>b", "mo!a a>b")) == "mo=0"
}

test "a shortcut brings everyone behind it nearer" {
  expect steps_of("mo>a a>b b>c c>d mo>c") == "a=1 b=2 c=1 d=2 mo=0"
}

test "people who only told each other aren't covered" { expect steps_of("mo!a a>b b>a") == "mo=0" }

test "someone with a second chain of three steps doesn't rely on the first" {
  // Without mo>c, c is at step 3 by way of b, which leaves d at step 4.
  tellings = tellings_from("mo>a a>b b>c mo>c c>d")
  expect relying_on(tellings, "mo", "mo>c") == ["d"]
  expect relying_on(tellings, "mo", "mo>a").sorted() == ["a", "b"]
  expect relying_on(tellings, "mo", "b>c").is_empty()
}
