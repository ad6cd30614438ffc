// Following the links in a mail.
import test_tabs { css, open_tab }
import server/scenarios { anonymous }
import ../../share/mail_choices { at_first }
import ../../share/terms { Terms }
import ../account { joined, sign_in_by_form }
import ../calendar { march }
import ../couples { ann_and_bo, end_match }
import ../excuses { ask_about }
import ../invitations { start_match, usual_terms }
import ../main { play }
import ../months { report_days }
import ../outbox { Inboxes, Received, skip_to, wait_until }
import ../purchases { buy }
import ../reset
import ../subscriptions { mail_of, set_mail }

with scenarios

// Ann's and Bo's reminders for March 1.
fn first_reminders() -> (Received, Received) {
  var mail = Inboxes()
  [anns, bos] = mail.by("03-01 20:01") else panic("each has a day to report")
  (anns, bos)
}

test "a reminder leads to today's buttons, after signing in" with test_tabs {
  play(() => {
    _ = ann_and_bo()
    tab = open_tab(first_reminders().1.link())
    sign_in_by_form(tab, "Bo", "a-password")
    expect tab.is_visible("Today, Mar 1") and tab.is_visible("I stayed clear")
  })
}

test "a request's mail leads to its answer, which is mailed back" with test_tabs {
  play(() => {
    (ann, _) = ann_and_bo()
    var mail = Inboxes()
    television = buy(ann, march(1), "Television", 900)
    wait_until("03-01 10:00")
    ask_about(ann, television, "It was on sale")
    expect mail.by("03-01 10:09") == []
    [request] = mail.by("03-01 10:11") else panic("one mail comes")
    expect (request.to, request.subject) == ("Bo", "Ann asks you to excuse a purchase")
    expect request.body() == """
      Ann asks you to excuse a purchase from Monday, Mar 1.

      Answer it:
      https://app.example/excuses
      """

    bos = open_tab(request.link())
    sign_in_by_form(bos, "Bo", "a-password")
    bos.click("Decline Television")
    bos.type("Add a reply (optional)", "We have one")
    bos.click("Decline the request")
    [answer] = mail.by("03-01 10:12") else panic("one mail comes")
    expect (answer.to, answer.subject) == ("Ann", "Bo declined your request")
    expect answer.body() == """
      Bo declined your request to excuse a purchase from Monday, Mar 1.

      See the day:
      https://app.example/days/2027-03-01
      """

    anns = open_tab(answer.link(), browser: "phone")
    sign_in_by_form(anns, "Ann", "a-password")
    expect anns.has_text(css(".purchase"), "We have one")
    anns.close()
    bos.close()

    wait_until("03-01 11:00")
    ask_about(ann, television)
    expect mail.by("03-01 19:59") == []
    expect mail.subjects_by("03-02 19:59")
      == ["Bo: You have 1 day to report and 1 request to answer"]
  })
}

test "a result leads to its month's page, which agrees with it" with test_tabs {
  play(() => {
    skip_to("03-30 09:00")
    (ann, bo) = ann_and_bo(Terms { ..usual_terms, stake: "" })
    (anns, bos, headline, score) = each(
      ("cc", "ss", "You won by 2", "You 2, Bo 0"),
      ("sc", "cc", "Bo won by 1", "You 0, Bo 1"),
      ("sc", "cs", "It was a tie", "You 1, Bo 1"),
      ("c.", "sc", "No winner", "You 1, Bo 0"),
    )
    skip_to("03-31 09:00")
    report_days(ann, march(30), anns)
    report_days(bo, march(30), bos)
    skip_to("04-04 19:00")
    var mail = Inboxes()
    final = mail.by("04-04 20:01").first_where(it => it.subject == "The result for March 2027")
      else panic("Ann's comes")
    expect final.text.lines()[..3]
      == ["March 2027: {headline}.", "Score: {score}", "Played for: pride"]

    tab = open_tab(final.link())
    sign_in_by_form(tab, "Ann", "a-password")
    expect tab.texts(css("h1, .stake, .verdict h2"))
      == ["March 2027", "Played for: pride", headline]
    expect tab.name_of(css(".score")) == score
  })
}

test "the link at a mail's end turns off only its owner's mail, once they press" with test_tabs {
  play(() => {
    (ann, bo) = ann_and_bo()
    (link, is_ann_there) = (first_reminders().1.stop_link(), each(false, true))
    tab = if is_ann_there { ann.open_tab(link) } else { open_tab(link) }
    expect mail_of(bo) == at_first
    tab.click("Turn off all three")
    expect tab.is_visible("Your mail is off. You can turn it on again in Settings.")
    expect (mail_of(ann), mail_of(bo)) == (at_first, at_first.all_off())
    expect not ["\"Ann\"", "\"Bo\"", "Breakfast"].any(it => tab.received_text().contains(it))
    tab.visit("/")
    expect tab.texts(css(".own-name")) == if is_ann_there { ["Ann"] } else { [] }
  })
}

test "mail stays off in the next match, but a password reset still comes" with test_tabs {
  play(() => {
    ((ann, bo), cy) = (ann_and_bo(), joined("Cy"))
    open_tab(first_reminders().1.stop_link()).click("Turn off all three")
    var mail = Inboxes()
    expect mail.by("03-02 21:00").map(it => it.to) == ["Ann"]
    end_match(ann)
    start_match(bo, cy)
    expect mail.by("03-03 21:00").map(it => it.to) == ["Cy", "Cy"]

    anonymous().send(Server.reset.send_link("Bo@example.com"))
    expect mail.subjects_by("03-03 21:01") == ["Bo: Reset your password"]
  })
}

test "an altered link turns off nobody's mail" with test_tabs {
  play(() => {
    (ann, bo) = ann_and_bo()
    link = first_reminders().1.stop_link()
    (shorter, digit) = (link[..link.size - 1], if link.ends_with("0") { "1" } else { "0" })
    tab = ann.open_tab(each("{shorter}{digit}", "{shorter}", "{link}0", "/stop-mail"))
    tab.click("Turn off all three")
    expect tab.is_visible("This link doesn't work. Check that you have all of it.")
    expect (mail_of(ann), mail_of(bo)) == (at_first, at_first)
  })
}

test "a second link in the same tab has its own button" with test_tabs {
  play(() => {
    (ann, _) = ann_and_bo()
    (anns, bos) = first_reminders()
    tab = open_tab(bos.stop_link())
    tab.click("Turn off all three")
    tab.visit(anns.stop_link())
    expect mail_of(ann) == at_first
    tab.click("Turn off all three")
    expect mail_of(ann) == at_first.all_off()
  })
}

test "an old link works again after mail is turned back on, even in the same tab" with test_tabs {
  play(() => {
    (_, bo) = ann_and_bo()
    link = first_reminders().1.stop_link()
    tab = open_tab(link)
    tab.click("Turn off all three")
    set_mail(bo, at_first)
    tab.visit(link)
    tab.click("Turn off all three")
    expect mail_of(bo) == at_first.all_off()
  })
}

test "both links work in a browser whose session has run out" with test_tabs {
  play(() => {
    (_, bo) = ann_and_bo()
    reminder = first_reminders().1
    skip_to("04-10 09:00")
    tab = bo.open_tab(reminder.stop_link())
    tab.click("Turn off all three")
    expect tab.is_visible("Your mail is off. You can turn it on again in Settings.")
    later = bo.open_tab("/excuses")
    sign_in_by_form(later, "Bo", "a-password")
    expect later.is_visible("There's nothing to answer.")
  })
}
