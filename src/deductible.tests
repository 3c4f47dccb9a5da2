// What only the deductible does. setting.tests has what the reduction does too.
import tasks
import test_tabs { css }
import server/scenarios
import ./main { play }
import ./scenes { new_skipper, shown, signed_in }

with scenarios

test "an admin sets the deductible, and a skipper sees its history" with test_tabs {
  play(() => {
    (skipper, office) =
      (new_skipper("kari").open_tab("/deductible"), signed_in("admin").open_tab("/losses"))
    expect shown(skipper, ".amount") == ["0 kr"]
    office.click("Deductible")
    for (typed, refusal) in [
      ("-1", "from 0 to 100 million"),
      ("100 000 001", "from 0 to 100 million"),
      ("1.5", "Enter a whole number."),
    ] {
      office.type("Deductible, kr", typed)
      office.click("Save")
      expect office.has_text(css(".field-error"), refusal)
    }

    for typed in ["100 000 000", "0", "2 000", "2000"] {
      office.type("Deductible, kr", typed)
      office.click("Save")
    }

    expect office.value("Deductible, kr") == "2000"
    skipper.reload()
    expect shown(skipper, ".amount") == ["2 000 kr"] and not skipper.is_visible("Save")
    expect shown(skipper, ".settings li") == [
      "2 000 kr From 1 Mar 2027 at 10:00. Set 1 Mar 2027 at 10:00 by Admin",
      "0 kr From 1 Mar 2027 at 10:00. Set 1 Mar 2027 at 10:00 by Admin",
      "100 000 000 kr From 1 Mar 2027 at 10:00. Set 1 Mar 2027 at 10:00 by Admin",
      "0 kr From the start",
    ]
  })
}
