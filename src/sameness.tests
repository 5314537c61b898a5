import ./canonical
import ./helpers { message }

// Many of these have the same size, or differ only deep inside.
const unlike: [Str] = [
  `{}`,
  `{"a":null}`,
  `{"b":null}`,
  `{"a":""}`,
  `{"a":[]}`,
  `{"a":{}}`,
  `{"a":false}`,
  `{"a":true}`,
  `{"a":1}`,
  `{"a":1.0}`,
  `{"a":"1"}`,
  `{"a":[1]}`,
  `{"a":[1,2]}`,
  `{"a":[2,1]}`,
  `{"a":[[{"b":""}]]}`,
  `{"a":[[{"b":" "}]]}`,
  `{"a":1,"b":null}`,
]

test "a message is the same as itself, and as none that's only like it" {
  for first in unlike {
    for second in unlike {
      expect is_same_message(message(first), message(second)) == (first == second)
    }
  }
}

test "the order of the fields doesn't count, at any depth" {
  expect is_same_message(
    message(`{"a":[{"b":1,"c":2}],"d":3}`),
    message(`{"d":3,"a":[{"c":2,"b":1}]}`),
  )
}

// The accounts of what differs use `==`.
test "is_same agrees with ==" (a: Value, b: Value) {
  expect is_same(a, b) == (a == b) and is_same(a, a)
}

fn form_of(json: Str) -> canonical.Form { canonical.form(:group(message(json))) }

test "two values have one canonical form just when they're the same" {
  for first in unlike {
    for second in unlike {
      expect (form_of(first) == form_of(second)) == (first == second)
    }
  }

  expect form_of(`{"a":[{"b":1,"c":2}],"d":3}`) == form_of(`{"d":3,"a":[{"c":2,"b":1}]}`)
}
