// The heart of the report: how fast the eye travels, and what slows it down.
import ../rules/estimate { Cost, Estimate }
import ../rules/findings { paces_per_second }
import ../rules/recipe { Traits }
import ../words { capitalized, listed, milliseconds, route_summary, seconds }

table Feature | label: Str  | sketch: Literal {
  pace        | "Each pace" | "M4 16 H28"
  bend        | "Each bend" | "M4 24 H20 V5"
  fork        | "Each fork" | "M4 24 H28 M16 24 V7"
}

fn cost_of(feature: Feature, estimate: Estimate) -> Cost {
  match feature {
    :pace => estimate.pace
    :bend => estimate.bend
    :fork => estimate.fork
  }
}

pub view Speed(estimate: Estimate, route: Traits) {
  <hgroup>
    <h1>
      "Your eye travels " <em>"{paces_per_second(estimate, route).to_fixed(1)} paces a second"</em>
    </h1>
    <p class="lead">
      "A pace is one square of the maze. On a route of {route_summary(route)}, you need "
      "about {seconds(estimate.eye().need(route))} to be right three times in four."
    </p>
  </hgroup>
}

pub view Costs(estimate: Estimate) {
  // The bars share one scale, which ends at the next 100 ms.
  live widest = max(estimate.pace.high, max(estimate.bend.high, estimate.fork.high))
  live scale = (@widest / 100.0).ceil() * 100.0

  <section>
    <h2>"What costs you looking time"</h2>
    <ul class="costs">
      for feature in Feature.all {
        <CostRow feature={feature} cost={cost_of(feature, estimate)} scale={@scale}/>
      }
    </ul>
    if limits_note(estimate) is some(note) { <p class="limits">{note}</p> }
    <p class="comparison">{comparison(estimate)}</p>
    <p class="muted">
      "The dot is the best guess, and the band has about four chances in five of holding the truth. "
      "One game gives only a rough idea, so play a few and count them together."
    </p>
  </section>
}

view CostRow(feature: Feature, cost: Cost, scale: F64) {
  <li class="cost {feature.name}">
    <svg viewBox="0 0 32 32" aria-hidden="true"><path d={feature.sketch}/></svg>
    <span class="label">{feature.label}</span>
    <strong>"+{milliseconds(cost.likely)}"</strong>
    <div class="track" aria-hidden="true">
      <div
        class="band"
        style.left="{100.0 * cost.low / scale}%"
        style.width="{100.0 * (cost.high - cost.low) / scale}%"
      ></div>
      <div class="dot" style.left="{100.0 * cost.likely / scale}%"></div>
    </div>
    <small>"{cost.low.to_fixed(0)} to {milliseconds(cost.high)}"</small>
  </li>
}

// One note covers all of the costs that may be more than the game can measure.
fn limits_note(estimate: Estimate) -> Text? {
  features = Feature.all.filter(feature => cost_of(feature, estimate).may_be_more)
  if features.is_empty() { return none }
  names = features.map(feature => "a {feature.name}")
  limits =
    features.map(feature => "{milliseconds(cost_of(feature, estimate).limit)} for a {feature.name}")
  "{capitalized(listed(names, "or"))} may cost you more than this. "
    + "The game measures up to {listed(limits, "and")}."
}

// It only names the worse of the two when their bands are clear of each other.
fn comparison(estimate: Estimate) -> Str {
  if estimate.fork.low > estimate.bend.high {
    "A fork slows you more than a bend does."
  } else if estimate.bend.low > estimate.fork.high {
    "A bend slows you more than a fork does."
  } else {
    "It's too close to say yet whether a bend or a fork slows you more."
  }
}
