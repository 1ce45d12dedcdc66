// The example in README.md, which has to run as shown on any day.
import test_tabs { css, open_tab }
import server/scenarios { becomes_true, checkpoint }
import ./account { join_by_form, sign_in_by_form }
import ./garden { first_lines, skip_to }
import ./main { play }

with scenarios, test_tabs

test "a newcomer goes from listing a variety to posting a parcel, in any season" {
  set_time_limit(2m)
  day = each("01-01", "02-29", "05-31", "07-15", "09-30", "10-01", "12-31")
  play(() => {
    skip_to("2028-{day}T12:00:00Z")
    grower = open_tab("/")
    sign_in_by_form(grower, "grower", "a-password")
    grower.click("List a variety")
    grower.type("Name", "Absalon")
    grower.type("Bulbs you have", "21")
    grower.type("Number to keep", "12")
    grower.type("Multiplies by", "1.35")
    grower.type("Where are the bulbs now?", "Already dug and counted this year")
    grower.click("List it")

    ann = open_tab("/", browser: "private")
    join_by_form(ann, "ann")
    ann.click("Absalon")
    ann.type("How many?", "5 bulbs")
    expect ann.texts(css("output .year")) == ["2028"]
    ann.click("Join the line")
    ann.click("My orders")
    ann.click("Add your postal address")
    ann.type("Postal address", "Heereweg 1, Lisse")
    ann.click("Save")

    since = checkpoint()
    grower.click("Digging")
    expect grower.is_visible("9 bulbs to spare")
    grower.click("Confirm ann, 5 bulbs of Absalon")
    grower.click("Set them aside")
    ann.click("My orders")
    expect ann.is_visible("Being packed")
    expect becomes_true(10s, () => first_lines(since, "ann").size == 1)

    grower.click("Parcels")
    expect grower.is_visible("Heereweg 1, Lisse") and grower.is_visible("5 × Absalon")
    grower.click("Mark as posted to ann")
    grower.click("It's posted")
    ann.reload()
    expect ann.is_visible("Posted in 2028")

    grower.click("Digging")
    grower.click("Mark as planted: Absalon")
    grower.click("Absalon")
    expect grower.texts(css(".stats dt, .stats dd"))[..2] == ["In the ground", "16"]
  })
}
