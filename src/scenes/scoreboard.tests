// The score, the calendar and the totals, read back from the page.
import random
import test_tabs { BrowserTab, css }
import server/scenarios { TestClient, becomes_true }
import ../../share/details { Money, Price }
import ../../share/terms { Currency, Terms }
import ../account { signed_in }
import ../calendar { date, march }
import ../couples { ann_and_bo }
import ../days { skip_days }
import ../invitations { usual_terms }
import ../main { play }
import ../months { report_days }
import ../passes { earn_pass, spend_on }
import ../purchases { buy }

with scenarios

fn open_march(partner: TestClient) -> BrowserTab { partner.open_tab("/months/2027-03") }

fn verdict(tab: BrowserTab) -> List<Text> { tab.texts(css(".verdict > *")) }

fn has_trophy(tab: BrowserTab) -> Bool { tab.count(css(".verdict svg")) == 1 }

// The day of the month in each of the calendar's cells that has this class.
fn cells(tab: BrowserTab, class: Str) -> List<Text> { tab.texts(css(".cell.{class}")) }

test "each partner sees the same month from their own side" with test_tabs {
  play(() => {
    (ann, bo) = ann_and_bo()
    skip_days(8)
    report_days(ann, march(1), "cccss.ccs")
    report_days(bo, march(1), "sscsccs..")
    earn_pass(ann, bo, march(6))

    tab = open_march(ann)
    expect tab.texts(css(".score span")) == ["3", "–", "1"]
    expect tab.name_of(css(".score")) == "You 3, Bo 1" and not has_trophy(tab)
    expect tab.texts(css(".passes")) == ["1 pass", "no passes"]
    expect verdict(tab) == ["You are ahead by 2", "25 days left to count. 2 drawn so far."]
    expect ["me", "drawn", "left", "partner"].map(it => tab.count(css(".bar .{it}")))
      == [3, 2, 25, 1]
    expect tab.texts(css(".versus .me")) == ["5", "3", "$30.00"]
    expect tab.texts(css(".versus .partner")) == ["3", "2", "$40.00"]

    expect cells(tab, "i_won") == ["1", "2", "7"] and cells(tab, "partner_won") == ["5"]
    expect cells(tab, "not_counted") == ["6", "8", "9"] and cells(tab, "unplayed").size == 22
    expect tab.texts(css(".cell:has(.me.spent)")) == ["4", "5", "9"]
    expect tab.texts(css(".cell:has(.partner.unreported)")) == ["8", "9"]
    expect tab.texts(css(".cell[aria-current]")) == ["9"]

    // March 2027 begins on a Monday.
    expect tab.texts(css(".weekday"))[1] == "Mon" and tab.count(css(".blank")) == 1
    tab.click("Friday, Mar 5: Bo won")
    expect tab.address() == "/days/2027-03-05"

    bos = open_march(bo)
    expect bos.texts(css(".score span")) == ["1", "–", "3"]
      and verdict(bos)[0] == "Ann is ahead by 2"
    expect bos.texts(css(".passes")) == ["no passes", "1 pass"]
  })
}

test "a lead is announced once it outgrows the days left, and a pass can undo that" with test_tabs {
  play(() => {
    skip_days(25)
    (ann, bo) = ann_and_bo()
    skip_days(3)
    report_days(ann, march(26), "cccc")
    report_days(bo, march(26), "ss")
    donut = buy(bo, march(28), "Donut")
    earn_pass(bo, ann, march(29))

    // The 29th has been played, but it's still left until Bo reports it.
    expect verdict(open_march(ann)) == ["You are ahead by 3", "3 days left to count."]
    report_days(bo, march(29), "c")
    (anns, bos) = (open_march(ann), open_march(bo))
    numbers = "That's 3 ahead, with 2 days left to count."
    still = "An excuse or a late purchase can still change a day through Apr 3"
    expect verdict(anns)
      == ["Your lead has outgrown the days left", "{numbers} {still}, and Bo holds 1 pass."]
    expect verdict(bos)
      == ["Ann's lead has outgrown the days left", "{numbers} {still}, and you hold 1 pass."]

    expect has_trophy(anns)
    spend_on(bo, donut)
    expect becomes_true(5s, () => verdict(anns)[0] == "You are ahead by 2")
    expect not has_trophy(anns)
  })
}

test "a month with no reports is all square, and closes as a tie" with test_tabs {
  play(() => {
    skip_days(30)
    (ann, _) = ann_and_bo()
    expect verdict(open_march(ann)) == ["All square", "1 day left to count."]
    skip_days(4)
    expect verdict(open_march(ann)) == ["It was a tie", "1 day never counted."]
  })
}

test "the list of months has each result, and tallies only the closed ones" with test_tabs {
  play(() => {
    skip_days(29)
    (ann, bo) = ann_and_bo()
    skip_days(4)
    report_days(ann, march(30), "sscs")
    report_days(bo, march(30), "ccss")
    skip_days(59)
    report_days(signed_in("Ann"), date("2027-06-01"), "c")
    report_days(signed_in("Bo"), date("2027-06-01"), "s")

    tab = signed_in("Ann").open_tab("/months")
    expect tab.texts(css("tbody td")).chunks(5).map(row => row.join(" | ")) == [
      "June 2027 | You are ahead by 1 | 1 – 0 | $0.00 | $10.00",
      "May 2027 | All square | 0 – 0 | $0.00 | $0.00",
      "April 2027 | You won by 1 | 1 – 0 | $10.00 | $20.00",
      "March 2027 | Bo won by 2 | 0 – 2 | $20.00 | $0.00",
    ]
    expect tab.texts(css(".tally dd")) == ["1", "0", "0", "1"]

    skip_days(3)
    tab.reload()
    expect tab.texts(css(".tally dd")) == ["1", "1", "0", "1"]
    tab.click("March 2027")
    expect verdict(tab) == ["Bo won by 2", "Every day counted."] and tab.count(css(".passes")) == 0
  })
}

test "a month that begins on a Sunday starts in the calendar's first column" with test_tabs {
  play(() => {
    skip_days(153)
    tab = ann_and_bo().0.open_tab("/months/2027-08")
    expect tab.texts(css(".weekday"))[0] == "Sun" and tab.count(css(".blank")) == 0
  })
}

test "prices in yen add up to the total that's shown" with test_tabs {
  play(() => {
    (ann, _) = ann_and_bo(Terms { ..usual_terms, currency: :jpy })
    for item in ["Gum", "Mints"] { _ = buy(ann, march(1), item, 1.50) }
    tab = ann.open_tab("/")
    expect tab.texts(css(".purchase .number")) == ["¥1.50", "¥1.50"]
    expect tab.texts(css(".versus .me")).last() == "¥3"
  })
}

// The amounts that these elements show, without their currency signs and commas.
fn amounts(tab: BrowserTab, selector: Str) -> List<Money?> {
  tab.texts(css(selector)).map(shown => {
    Money.read(shown.bytes.filter(byte => byte is '0'..='9' | '.').utf8_lossy())
  })
}

test "in every currency, each price and total reads back as the amount that it is" with test_tabs {
  currency = Currency.all[each(0..Currency.all.size)]
  var rng = random.new(Int(currency))
  drawn = List.filled_by(3, _ => Price(Money.units(rng.below(1_000_000))))
  prices: List<Price> = drawn + [0, 0.01, 12, 99_999_999]
  total = prices.sum(price => Money(price))
  play(() => {
    (ann, _) = ann_and_bo(Terms { ..usual_terms, currency })
    for price in prices { _ = buy(ann, march(1), "Treat", price) }
    tab = ann.open_tab("/")
    expect amounts(tab, ".purchase .number") == prices.map(price => some(Money(price)))
    expect amounts(tab, ".versus .me")[2] == total
    tab.visit("/months")
    expect amounts(tab, "tbody td")[3] == total
  })
}
