// Who is strict and who is generous, and how the polish takes that out.
import ../parts/figures { Lead }
import ../rules/points { Points, from_parts }
import ../rules/raters { Rater }
import ../rules/ratings { Ratings }
import ../rules/sheet { Sheet }
import ../rules/standings { Standings }
import ../rules/trial { Trial }
import ./polish_picture { PolishPicture }
import ./trait_choice { ShownTrait }

pub view RatersScreen(trial: Trial, sheets: [Sheet]) {
  live counted = sheets.filter(sheet => not sheet.is_set_aside)
  live ratings = Ratings.of(trial, @counted)
  live overall = Standings.of(@ratings)
  live people =
    raters.raters_of(@counted, @overall.levels).sorted_by(it => (it.lean is none, it.lean else 0))
  live widest = @people.map(it => (shown_lean(it) else 0).units.abs()).max() else 0

  <header>
    <hgroup>
      <p class="eyebrow">"Raters"<ShownTrait/></p>
      <h1>{headline(@people)}</h1>
      <p>
        "A rater's lean is found from the weeks in which someone else walked too, once such weeks "
        "link most of the people who have shared one. The standings don't need it, since they take out "
        "each walk's whole level, rater and day together."
      </p>
    </hgroup>
  </header>
  <ul class="leans" id="leans">
    for rater in @people { <LeanBar rater={rater} full_tenths={max(@widest, 10)}/> }
  </ul>
  if @overall.grasses.any(it => it.is_ranked()) {
    <PolishPicture trial={trial} sheets={@counted} means={@ratings.means()} overall={@overall}/>
  }
}

fn shown_lean(rater: Rater) -> Points? { rater.lean.map(from_parts) }

// The raters are in order, from the strictest.
fn headline(people: [Rater]) -> Text {
  known = people.filter(it => it.lean is not none)
  (some(strict), some(generous)) =
    (known.first(), known.last()) else return "No rater has a lean yet"
  gap = (shown_lean(generous) else 0) - (shown_lean(strict) else 0)
  if gap == 0 {
    "The raters score alike"
  } else {
    "{generous.name} gives {gap} points more than {strict.name}"
  }
}

view LeanBar(rater: Rater, full_tenths: Int) {
  <li>
    <div>
      <strong>{rater.name}</strong>" "<small>{rater.walk_count.with_noun("walk", "walks")}</small>
    </div>
    if shown_lean(rater) is some(lean) {
      <div class="track">
        <div
          class="bar"
          class.strict={lean < 0}
          style.width="{lean.units.abs() * 50 / full_tenths}%"
        ></div>
      </div>
    } else {
      <small class="unknown">"Not linked to the others by a shared week"</small>
    }
    <Lead points={shown_lean(rater)}/>
  </li>
}
