// Turns a finished auction's spending into hours.
part of auction

type Purchase { charity: Size, skill: Size, hours: Fraction }

spec fn Auction.is_purchase(self, purchase: Purchase) -> Bool {
  (charity, skill) = (purchase.charity, purchase.skill)
  @links.has(charity, skill)
    and purchase.hours.is_ratio(@ledger.paid(charity, skill), @ledger.price(skill) * unit(@market))
}

spec fn lists(purchases: [Purchase], charity: Int, skill: Int) -> Bool {
  any purchase in purchases { purchase.charity == charity and purchase.skill == skill }
}

fn Auction.purchase(self, charity: Size, skill: Size) -> Purchase {
  proved require @is_sound() and @links.has(charity, skill)
  claim @is_purchase(result) and result.charity == charity and result.skill == skill

  (points, price) = (@links.points(charity, skill), @prices[skill])
  spec (paid, each, scale) = (@ledger.paid(charity, skill), @ledger.price(skill), @ledger.scale)
  prove is_fair(@market, @links, @ledger, charity, skill)
  bought = points.div(price)
  proof bought.divides(points, paid, @point(), price, each, scale)
  Purchase { charity, skill, hours: bought }
}

fn Auction.purchases(self) -> List<Purchase> {
  proved require @is_sound()
  claim every purchase in result { @is_purchase(purchase) }
  claim every c in 0..@links.charities() {
    every s in 0..@links.skills() {
      if @links.has(c, s) { lists(result, c, s) }
    }
  }

  var purchases = List<Purchase>()
  for skill in 0..@prices.size {
    invariant every c in 0..@links.charities() {
      every s in 0..skill {
        if @links.has(c, s) { lists(purchases, c, s) }
      }
    }

    spec before = purchases
    buyers = @links.buyers(skill)
    for done, charity in buyers {
      invariant purchases.size == before.size + done and purchases[..before.size] == before
      invariant every at in 0..done {
        purchases[before.size + at].charity == buyers[at]
          and purchases[before.size + at].skill == skill
      }

      purchases.push(@purchase(charity, skill))
    }
  }

  purchases
}

fn Auction.outcome(self) -> Outcome {
  proved require @is_cleared_for(@market.charities.size)
  claim clearing.clears(@market, result)

  purchases = @purchases()
  numbers = @prices + purchases.map(purchase => purchase.hours)
  denominator = fraction.common_denominator(numbers)
  spec below = denominator.value()
  var received = List.filled(@market.charities.size, List.filled(@prices.size, Nat.zero()))
  for done, purchase in purchases {
    invariant received.size == @market.charities.size
      and every row in received { row.size == @prices.size }
    invariant every c, row in received {
      every s, above in row {
        if lists(purchases[..done], c, s) or not @links.has(c, s) {
          books.has_hours(@market, @links, @ledger, c, s, above.value(), below)
        }
      }
    }

    prove numbers[@prices.size + done] == purchase.hours and @is_purchase(purchase)
    above = purchase.hours.numerator_over(denominator)
    proof fraction.compares(
      purchase.hours,
      above.value(),
      below,
      purchase.hours,
      @ledger.paid(purchase.charity, purchase.skill),
      @ledger.price(purchase.skill) * unit(@market),
    )
    received[purchase.charity][purchase.skill] = above
  }

  prove every s, price in @prices { numbers[s] == price }
  outcome = Outcome {
    denominator,
    prices: @prices.map(price => price.numerator_over(denominator)),
    hours: received,
  }

  prove every s, price in @prices {
    clearing.price(outcome, s) * @ledger.scale == @ledger.price(s) * below
  } by {
    fraction.compares(
      price,
      clearing.price(outcome, s),
      below,
      price,
      @ledger.price(s),
      @ledger.scale,
    )
  }

  proof books.outcome_clears(@market, @links, @ledger, outcome)
  outcome
}
