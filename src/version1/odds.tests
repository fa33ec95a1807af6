fn Odds.see(edit self, context: Context, token: Token, times: Int) {
  for _ in 0..times {
    _ = @note(context, token)
    @end_batch(1)
  }
}

fn Odds.share(self, context: Context, token: Token) -> Share { @shares[context][token] }

test "the shares fill the slots, and each slot leads back to its token" (
  context: Context,
  seen: List<(Token, u8)>,
) {
  var odds = Odds(:decoder), start = 0
  for (token, times) in seen { odds.see(context, token, times) }
  for token in 0..token_count {
    share = odds.share(context, u8(token))
    expect share.start == start and share.size >= 1
    expect odds.token_at(context, start) == token
    start += share.size
    expect odds.token_at(context, start - 1) == token
  }

  expect start == slot_count
}

test "a token that keeps coming gets nearly every slot, in its own context alone" {
  var odds = Odds(:encoder)
  odds.see(3, 17, 50_000)
  expect odds.share(3, 17).size > 32_650
  expect odds.share(4, 17) == Odds(:encoder).share(4, 17)
}

test "old tokens are forgotten" {
  var odds = Odds(:encoder)
  odds.see(0, 1, 200_000)
  odds.see(0, 2, 200_000)
  expect odds.share(0, 2).size > 31_000
}
