// Getting a match started, through the page.
import test_tabs { css, open_tab }
import server/scenarios { becomes_true }
import ../account { join_by_form, joined }
import ../invitations { invite }
import ../main { play }

with scenarios

test "one partner sends a link, and the other joins by it" with test_tabs {
  play(() => {
    anns = joined("Ann").open_tab("/")
    anns.type("Stake", "Pancakes")
    anns.type("Currency", "eur")
    anns.type("Time zone", "berl")
    anns.click("Europe/Berlin")
    anns.click("Get a link for your partner")
    anns.click("Copy link")
    link = anns.copied() else panic("nothing was copied")

    bos = open_tab("/join#{link.cut('#').1 else ""}", browser: "phone")
    expect bos.is_visible("You've been invited. Sign in or create an account to accept.")
    join_by_form(bos, "Bo")
    expect bos.is_visible("Ann challenges you") and bos.is_visible("The winner gets: Pancakes")
    bos.click("Accept the challenge")
    expect bos.address() == "/" and bos.is_visible("Playing for: Pancakes")
    expect becomes_true(5s, () => anns.texts(css(".player strong")) == ["You", "Bo"])
  })
}

test "a time zone that doesn't exist is explained" with test_tabs {
  play(() => {
    tab = joined("Ann").open_tab("/")
    tab.type("Time zone", "Narnia")
    tab.click("Get a link for your partner")
    expect tab.is_visible("Choose a time zone from the list.")
  })
}

test "a link that's one's own, or has been canceled, says so" with test_tabs {
  play(() => {
    ann = joined("Ann")
    link = "/join#{invite(ann)}"
    anns = ann.open_tab(link)
    expect anns.is_visible("This is your own link")
    anns.click("Go to the scoreboard")
    anns.click("Cancel invitation")
    expect joined("Bo").open_tab(link).is_visible("This link no longer works")
  })
}
