// The rings that the plan leaves over, with what each of them is waiting for.
import icons { Icon }
import ../../share/wording { mm }
import ../../src/plans { Advice, Unpaired }
import ./parts { BinSummary }

pub view UnpairedList(unpaired: List<Unpaired>) {
  if unpaired.is_empty() { <p class="empty">"No ring is left without a partner."</p> }
  <ul class="list unpaired">
    for item in unpaired key item.bin.number {
      <li>
        <BinSummary bin={item.bin}/>
        <strong>"{item.rings.with_commas()} of {item.bin.count.with_commas()}"</strong>
        <p>{explain(item)}</p>
      </li>
    }
  </ul>
}

pub view BallAdvice(advice: Advice) {
  <div class="advice">
    <Icon name={icons.lightbulb}/>
    <p>
      "After this plan, "
      <strong>"{advice.balls.with_noun("ball", "balls")} of {mm(advice.size)} mm"</strong>
      " would rescue {advice.bearings.with_noun("more bearing", "more bearings")} from these rings."
    </p>
  </div>
}

fn explain(item: Unpaired) -> Text {
  partner = if item.bin.part is :outer { "inner ring" } else { "outer ring" }
  reason: Text = match item.reason {
    :short_of_balls(ball) => return "An {partner} fits, but the {mm(ball.size)} mm balls run out."
    :partners_used => "The plan uses every {partner} that fits."
    :nothing_fits => "No {partner} fits with the balls in stock."
  }

  wanted = item.wanted else return reason
  if wanted.smallest <= 0 { return "{reason} Check this bin's size." }
  "{reason} One of {mm(wanted.smallest)} to {mm(wanted.largest)} mm would do, with {wanted.ball.label()}."
}
