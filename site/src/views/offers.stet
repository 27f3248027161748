// Every choice of instruments and transmitter, placed by how long it lasts and how much it sends.
import icons { Icon }
import ../desk
import ../rules/downlink { sent }
import ../rules/generator { first_year }
import ../rules/tradeoffs { Offer, best_offers, last_possible_year, offers, with_best_heaters }
import ../wording { bit_rate, years }
import ./device_icons { DeviceIcons, HeaterKey }

const most_years = last_possible_year - first_year + 1
const highest_rate = 1_400

pub view Offers() {
  live best = best_offers(desk.year)

  <Scatter best={@best}/>
  <p class="note">
    "Each dot is a choice of instruments and radio, with its best heaters. The ring is yours. Nothing beats the bright dots, so pick one to draft it."
  </p>
  <ul class="offers">
    for offer in @best key offer.years { <li><OfferButton offer={offer}/></li> }
  </ul>
  <HeaterKey/>
}

fn x_of(lasts: Int) -> Int { 44 + lasts * 420 / most_years }

fn y_of(rate: Int) -> Int { 160 - rate * 150 / highest_rate }

view Scatter(best: List<Offer>) {
  <svg class="scatter" viewBox="0 0 480 184" aria-hidden="true">
    for rate in 0..highest_rate by 500 {
      <path class="grid" d="M44 {y_of(rate)} H474"/>
      <text x="38" y={y_of(rate) + 4} text-anchor="end">{rate.with_commas()}</text>
    }
    <text x="38" y="14" text-anchor="end">"bit/s"</text>
    for lasts in 5..=most_years by 5 {
      <text x={x_of(lasts)} y="180" text-anchor="middle">{years(lasts)}</text>
    }
    for i, offer in offers(desk.year) key i {
      <circle class="other" cx={x_of(offer.years)} cy={y_of(offer.rate)} r="2.2"/>
    }
    <polyline points={best.map(it => "{x_of(it.years)},{y_of(it.rate)}").join(" ")}/>
    for offer in best key offer.years {
      <circle
        class="best"
        role="presentation"
        cx={x_of(offer.years)}
        cy={y_of(offer.rate)}
        r="5"
        on.click={desk.set_draft(offer.mode)}
      />
    }
    if desk.is_viable {
      (x, y) = (x_of(desk.draft_lifetime), y_of(sent(desk.draft, desk.year)))
      <circle class="draft" cx={x} cy={y} r="9"/>
    }
  </svg>
}

view OfferButton(offer: Offer) {
  <button
    class="plain"
    aria-pressed={offer.mode == desk.draft}
    aria-label="{years(offer.years)} at {bit_rate(offer.rate)}"
    on.click={desk.set_draft(offer.mode)}
  >
    <b>{years(offer.years)}</b>
    <span class="rate">{bit_rate(offer.rate)}</span>
    <DeviceIcons mode={offer.mode}/>
  </button>
}

// Speaks up when the draft's instruments would last longer with other heaters.
pub view HeaterTip() {
  live better = with_best_heaters(desk.draft)

  if @better.fails_in > desk.failure_year {
    <button class="link tip" on.click={desk.set_draft(@better.mode)}>
      <Icon name={icons.flame}/>
      "Switch the heaters so that it lasts {years(@better.fails_in - desk.year)}"
    </button>
  }
}
