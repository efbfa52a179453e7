// The little that the page's text and buttons need to know of the world.
import ./bed { Stock, Tally }
import ./camera { Camera }
import ./captions { Caption }
import ./challenge { Challenge }
import ./draft { Adjustment, Draft }
import ./evidence { Crater }
import ./findings
import ./grain { grain_count }
import ./pigment { Pigment }
import ./plan { Refusal, Span }
import ./trial { Trial }
import ./world { Mode, Settings, World }

// The plan under Set. Its craters are listed oldest first.
pub data Sketch {
  craters: List<Crater>,
  span: Span,
  chosen: Int?,
  adjustments: List<Adjustment>,
  refusal: Refusal?,
  can_try: Bool,
}

pub data Readout {
  mode: Mode = :throwing,
  settings: Settings = Settings {},
  tally: Tally = Tally { resting: grain_count, moving: 0 },
  stock: List<Stock> = [],
  spotlight: Pigment? = none,
  camera: Camera = Camera(),
  challenge: Challenge? = none,
  sketch: Sketch? = none,
  trial: Trial? = none,
  is_link_refused: Bool = false,
  is_demonstrating: Bool = false,
  has_stones: Bool = false,
  can_undo: Bool = false,
  can_replay: Bool = false,
  hint: Text = "",
  caption: Caption? = none,
}

pub fn Readout.of(world: World) -> Readout {
  claim result.tally.resting + result.tally.moving == 96_000
  claim result.tally.moving == world.tank().bed.loose.size
  claim bed.is_stock_of(result.stock, world.tank().bed.pigments)

  // The pair that the page is given is fair in the sand that it's given to draw.
  claim if result.challenge?.pair() is some(asked) {
    findings.is_fair(asked, world.tank().bed, world.tank().impacts)
      and world.tank().is_still()
      and result.tally.moving == 0
      and world.display.film.rests_on(world.tank().bed)
  }

  // So is the last question, which follows just if the pairs settle it.
  claim if result.challenge is some(round) and round.quiz is some(open) and not open.is_over() {
    findings.ends_fairly(
      open.findings.pairs,
      open.findings.oldest,
      round.lineup.craters,
      world.tank().impacts,
    )
      and world.tank().is_still()
      and world.display.film.rests_on(world.tank().bed)
  }

  // So is each pair of an answer key, and the key's link is of that sand and those pairs.
  claim if result.trial is some(tried) { tried.is_staged_in(world.tank()) }

  // While a class challenge asks a question, its craters, sand and pairs are its link's.
  claim if result.challenge is some(round) and round.origin is :class(sent) {
    if round.quiz is some(open) and not open.is_over() {
      sent.is_of(round.lineup, world.tank().bed, open.findings.pairs)
    }
  }

  Readout {
    mode: world.mode(),
    settings: world.settings,
    tally: world.tank().bed.tally(),
    stock: world.display.stock,
    spotlight: world.display.spotlight,
    camera: world.camera,
    challenge: world.challenge(),
    sketch: if world.is_planning() { sketch_of(world.draft) } else { none },
    trial: world.trial(),
    is_link_refused: world.is_link_refused,
    is_demonstrating: world.demo is not none,
    has_stones: not world.display.film.after.stones.is_empty(),
    can_undo: world.can_undo(),
    can_replay: world.can_replay(),
    hint: captions.hint(world),
    caption: captions.for_world(world),
  }
}

fn sketch_of(draft: Draft) -> Sketch {
  Sketch {
    craters: draft.plan.craters(),
    span: draft.span,
    chosen: draft.chosen,
    adjustments: Adjustment.all.filter(it => draft.change_for(it) is not none),
    refusal: draft.refusal,
    can_try: draft.plan.lineup() is not none,
  }
}
