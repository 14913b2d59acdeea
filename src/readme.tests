// The steps under "Trying it" in README.md. Change them together.
import test_tabs { css, open_tab }
import server/scenarios { checkpoint, wait }
import ./main { play }
import ./users { mailed_code, sign_in_by_form }

with scenarios, test_tabs

test "README.md's example leads from an empty server to a first score" {
  play(() => {
    kim = open_tab("/")
    sign_in_by_form(kim, "admin", "a-password")
    kim.click("Plan a challenge")
    kim.type("Name", "Spring Stride")
    kim.type("First day", "2027-03-01")
    kim.type("Last day", "2027-03-08")
    for button in ["Plan the challenge", "Confirm"] { kim.click(button) }

    (ann, since) = (open_tab("/", browser: "private"), checkpoint())
    ann.click("Create an account")
    ann.type("Email", "ann@example.com")
    ann.type("Name", "Ann")
    ann.type("Password", "one-more-mile")
    ann.click("Join")
    ann.type("Code", mailed_code("ann", since))
    ann.click("Join")
    ann.type("Usual daily steps", "4000")
    ann.click("Send for approval")

    for target in ["Walkers", "Approve Ann", "Teams", "New team"] { kim.click(target) }
    kim.type("Team name", "Hares")
    for button in ["Add team", "Place evenly"] { kim.click(button) }

    wait(5s)
    ann.type("Today's total steps", "5000")
    ann.click("Save")
    expect ann.is_visible("Mon, Mar 1 · 5,000 steps · 2 points")
    ann.click("Race")
    expect ann.texts(css(".who strong, .score")) == ["Hares", "2.00"]
  })
}
