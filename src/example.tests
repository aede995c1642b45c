// The example in README.md, step by step. Keep the two alike.
import test_tabs { css, open_tab }
import server/scenarios
import ./account { join_by_form, signed_in }
import ./applications { describe_section }
import ./main { play }
import ./notices { mail_from, mail_to }

test "README.md's example takes a fence from the limits to its record" with scenarios, test_tabs {
  play(() => {
    clerk = signed_in("admin").open_tab("/")
    clerk.click("Limits")
    for yard in ["Front yard", "Side yards", "Rear yard"] {
      clerk.type("{yard}: Greatest height, feet", "6")
      clerk.type("{yard}: Least distance from the boundary, feet", "2")
    }

    clerk.click("Save the limits")
    (bo, ann) = (open_tab("/", browser: "bo"), open_tab("/", browser: "ann"))
    join_by_form(bo, "bo")
    join_by_form(ann, "ann")

    ann.click("Apply for an exception")
    ann.type("Address of the property", "12 Mill Lane")
    describe_section(ann, 1, "Patio", "left", 8, 2)
    ann.click("File the application")

    clerk.click("Docket")
    clerk.click("12 Mill Lane")
    clerk.click("Name the neighbor beside Patio")
    clerk.type("Neighbor", "bo")
    clerk.click("bo (bo@example.com)")
    asking = mail_to("bo", mail_from(() => clerk.click("Name them")))
    expect asking.starts_with("A fence next to you needs your answer")

    bo.visit(asking.cut_text("https://app.example").1 else panic("the mail has a link"))
    bo.click("I consent to Patio")
    bo.click("Send your answer on Patio")

    ann.click("Try a revision")
    ann.type("Section 1: Height, feet", "9")
    expect ann.is_visible("bo would need asking again.")
    ann.type("Section 1: Height, feet", "7")
    expect ann.is_visible("bo's consent would survive.")
    ann.click("File as version 2")

    clerk.reload()
    clerk.click("Mark the file complete")
    completing = mail_to("ann", mail_from(() => clerk.click("Mark complete")))
    expect completing.starts_with("Your fence file is complete")
    clerk.click("Open the record")
    expect clerk.texts(css("[aria-label=Patio] dd"))
      == ["7 ft tall, 2 ft from the boundary", "bo", "Consented to version 1, Mar 1, 2027, 9:00 AM"]
  })
}
