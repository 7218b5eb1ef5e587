// What a program that knows nothing of times relies on. A new field or case would break these.

import ladders { Message, Quote, Reason }

const bid = Quote { id: 1, route: 2, side: :bid, price: 3, tonnes: 4 }

fn describe(message: Message) -> Text {
  Message { source, number, event } = message
  news = match event {
    :quote(Quote { id, route, side, price, tonnes }) => "{id} {route} {side} {price} {tonnes}"
    :withdrawal(id) => "without {id}"
    :resend(quotes) => "{quotes.size} quotes"
    :heartbeat => "nothing"
  }

  "{source} #{number}: {news}"
}

test "a pattern can name all of a plain message's fields and cases" {
  expect describe(Message { source: 0, number: 9, event: :quote(bid) }) == "0 #9: 1 2 bid 3 4"
}

test "a reason is printed without a lapse time" {
  expect "{Reason.unknown_route(bid)}"
    == `unknown_route(Quote { id: 1, route: 2, side: bid, price: 3, tonnes: 4 })`
}
