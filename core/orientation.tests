import ./triples { Verdict }

const some_test = Test {
  first: 0,
  second: 0,
  given: [],
  correlation: 0.0,
  p_value: 1.0,
  row_count: 4,
}

fn number(letter: u8) -> Size { Size(letter - 'a') }

// Each link and triple is a word, such as "ab" or "abc". In the answer, a>b is an arrow, a-b is
// undecided and a!b is a conflict.
fn sketch(links: Text, colliders: Text, not_colliders: Text) -> Text {
  var triples = List<Triple>()
  for (words, verdict) in [
    (colliders, Verdict.collider(some_test)),
    (not_colliders, Verdict.not_collider(some_test)),
  ] {
    for word in words.words() {
      triples.push(Triple {
        first: number(word[0]),
        middle: number(word[1]),
        second: number(word[2]),
        verdict,
      })
    }
  }

  words = links.words().list()
  oriented =
    orient(words.map(word => (number(word[0]), number(word[1]))), triples, Precedence(26), Set())
  sketches = List.filled_by(words.size, at => {
    (a, b) = (words[at][..1], words[at][1..])
    match oriented.directions[at] {
      :arrow(arrow) => if arrow.from == number(a[0]) { "{a}>{b}" } else { "{b}>{a}" }
      :undecided => "{a}-{b}"
      :conflict(_, _) => "{a}!{b}"
    }
  })

  sketches.join(" ")
}

test "colliders that would make a cycle leave all of its links undirected" {
  expect sketch("ab bc ac bx cy az", "abx bcy caz", "") == "a!b b!c a!c x>b y>c z>a"
}

test "an arrow that was built on a conflict is withdrawn" {
  // The collider at a calls for a>w, and w>x follows. The one at u then calls for u>w and w>a.
  links = "ay az aw uw uv tu wx"
  expect sketch(links, "yaz", "yaw awx") == "y>a z>a a>w u-w u-v t-u w>x"
  expect sketch(links, "yaz vut", "yaw awx vuw uwa") == "y>a z>a a!w u!w v>u t>u w-x"
}
