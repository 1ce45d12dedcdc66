// The screens where the grower lists a variety, and edits its listing.
import calls
import editing { Draft }
import router
import widgets/dialog
import ../../share/bed { Bed, Whereabouts }
import ../../share/forecast
import ../../share/tulip { Color, Group, Profile }
import ../../src/catalog { Overview }
import ../../src/varieties { Details }
import ./forecast_chart { ForecastChart }
import ./layout { Field, Shell }
import ./places { wishes }
import ./portrait { Portrait }
import ./words

view NewVariety() at "/tulips/new" in Shell {
  live today = await Server.varieties.listing_date()
  live soonest = Whereabouts.planted.summer(@today)
  live latest = Whereabouts.planted_for_next_year.summer(@today)
  var draft = Draft<Details>.blank()

  <title>"List a variety"</title>
  <h1>"List a variety"</h1>
  <form
    edits={edit @draft}
    key={1}
    on.submit={
      id = await Server.varieties.add(form)
      router.push("/tulips/{id}")
    }
  >
    <VarietyFields draft={edit @draft}>
      <label>
        "Where are the bulbs now?"
        <select name="whereabouts">
          <option value={Whereabouts.planted}>
            "In the ground, to be dug in summer {@soonest}"
          </option>
          if @latest > @soonest {
            <option value={Whereabouts.planted_for_next_year}>
              "In the ground, to be dug in summer {@latest}"
            </option>
          }
          <option value={Whereabouts.lifted}>"Already dug and counted this year"</option>
        </select>
      </label>
      <footer class="row">
        <button type="button" on.click={router.push("/")}>"Cancel"</button>
        <button class="primary">"List it"</button>
      </footer>
    </VarietyFields>
  </form>
}

view EditVariety(id: Text) at "/tulips/{id}/edit" in Shell {
  live details = await Server.varieties.details(id)
  live saved = await Server.catalog.overview(id)
  live decision = calls.deciding_on(@details)
  var draft = Draft.of(@details)

  action remove() {
    skip if running

    question = "Remove {@details.profile.name} and its counts?"
    if await dialog.confirm(question, accept: "Remove it", is_destructive: true) {
      await Server.varieties.remove(id, @decision.seen)
      router.replace("/")
    }
  }

  <title>"Edit {@details.profile.name}"</title>
  <header>
    <h1>"Edit {@details.profile.name}"</h1>
    <button class="ghost danger" on.click={remove()}>"Remove"</button>
  </header>
  <form
    edits={edit @draft}
    key={id}
    on.submit={
      await Server.varieties.update(id, form)
      router.push("/tulips/{id}")
    }
  >
    <VarietyFields draft={edit @draft}>
      if @draft.value() is some(edited) { <WhatIf saved={@saved} edited={edited}/> }
      <footer class="row">
        <button type="button" on.click={router.push("/tulips/{id}")}>"Cancel"</button>
        <button class="primary">"Save"</button>
      </footer>
    </VarietyFields>
  </form>
}

// What the numbers that she has typed would do to the line, before she saves them.
view WhatIf(saved: Overview, edited: Details) {
  live bed = Bed { ..saved.bed, bulbs: edited.bulbs, keep: edited.keep, growth: edited.growth }
  live line = wishes(saved.line)

  <hgroup class="what-if">
    <h2>"With these numbers"</h2>
    if not @line.is_empty() {
      <p>{effect_on_line(saved, forecast.likely_years(@bed, @line))}</p>
    }
  </hgroup>
  <ForecastChart bed={@bed} line={@line}/>
}

fn effect_on_line(saved: Overview, years: [Int?]) -> Text {
  var sooner = 0, later = 0
  for position, place in saved.line {
    was = place.likely_year else Int.max_value()
    now = years[position] else Int.max_value()
    if now < was { sooner += 1 }
    if now > was { later += 1 }
  }

  if sooner + later == 0 { return "Nobody's year changes." }
  "{words.orders(sooner)} would be filled sooner, and {later} later."
}

view VarietyFields(edit draft: Draft<Details>, children: view()) {
  live preview = Profile {
    name: "Preview",
    group: @draft.profile.group.value() else :other,
    petal: @draft.profile.petal.value() else :ivory,
    flame: Color.from_name(@draft.profile.flame.text()),
  }

  <div class="beside-plate">
    <div class="plate"><Portrait profile={@preview}/></div>
    <div class="stack">
      <h2>"The flower"</h2>
      <ProfileFields profile={edit @draft.profile}/>
      <h2>"The bulbs"</h2>
      <BedFields draft={edit @draft}/>
      <label>
        <input type="checkbox" role="switch" checked={edit @draft.is_open}/>
        "Open to new orders"
      </label>
      children()
    </div>
  </div>
}

view ProfileFields(edit profile: Draft<Profile>) {
  <div class="fields">
    <Field label="Name" value={edit @profile.name} required/>
    <Field
      label="Year introduced"
      inputmode="numeric"
      placeholder="If known"
      value={edit @profile.introduced}
    />
  </div>
  <div class="fields">
    <label>
      "Group"
      <select value={edit @profile.group}>
        for group in Group.all { <option value={group.name}>{group.label}</option> }
      </select>
    </label>
    <label>"Petals" <select value={edit @profile.petal}><ColorOptions/></select></label>
    <label>
      "Flame"
      <select value={edit @profile.flame}><option value="">"None"</option><ColorOptions/></select>
    </label>
  </div>
  <div><label>"Its story" <textarea value={edit @profile.story}></textarea></label></div>
}

view ColorOptions() {
  for color in Color.all { <option value={color.name}>{color.label}</option> }
}

view BedFields(edit draft: Draft<Details>) {
  <div class="fields">
    <Field label="Bulbs you have" inputmode="numeric" value={edit @draft.bulbs} required/>
    <Field label="Number to keep" inputmode="numeric" value={edit @draft.keep} required/>
    <Field label="Multiplies by" type="number" step="0.01" value={edit @draft.growth} required/>
  </div>
  <small class="muted">
    "If 10 bulbs usually become 14 in a year, they multiply by 1.4. No handover ever leaves you with fewer than the number to keep."
  </small>
}
