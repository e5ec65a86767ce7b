// What's advised: an arrangement and how to get there, or why there's none.
import ../drawings/diagram { Diagram, Flag }
import ../drawings/parts { PartDrawing }
import ../rules/advice { Advice }
import ../rules/booking { put_away }
import ../rules/desk { Piece }
import ../rules/diagnosis { diagnose }
import ../rules/marks { broken_pieces }
import ../rules/plan { Plan }
import ../rules/rewiring { steps }
import ../rules/ticket { Ticket }
import ../tickets
import ../words/remedies

pub view Fix(ticket: Ticket, advice: Advice) {
  live caveats = remedies.caveats(ticket.desk, advice)

  match advice {
    :fine => {}
    :left_alone => <Section
      headline={remedies.left_alone}
      why={remedies.why_left_alone}
      caveats={@caveats}
    />
    :fix(plan, without_marks) => <Section
      headline={remedies.headline(plan)}
      why={remedies.justification(plan, without_marks)}
      caveats={@caveats}
    >
      <Work ticket={ticket} plan={plan}/>
    </Section>
    :no_fix(without_marks) => <Section
      headline={remedies.no_fix(without_marks)}
      why={remedies.why_no_fix(ticket.desk, without_marks)}
      caveats={@caveats}
    />
  }
}

view Section(headline: Str, why: Str, caveats: [Text], children: view()) {
  <section id="fix" aria-label="The fix">
    <p class="eyebrow">"The fix"</p>
    <h2>{headline}</h2>
    <p class="why">{why}</p>
    for caveat in caveats { <p class="alert warning">{caveat}</p> }
    children()
  </section>
}

view Work(ticket: Ticket, plan: Plan) {
  <Diagram
    desk={plan.desk()}
    label="The desk once it's fixed"
    sizing={:planned}
    findings={diagnose(plan.desk())}
    flags={sources(plan)}
  />
  <div class="details">
    <div class="panel">
      <h3>"Steps"</h3>
      <ol class="steps">
        for at, step in steps(plan.present, plan.desk()) key at {
          <li>{remedies.instruction(step)}</li>
        }
      </ol>
    </div>
    <Parts ticket={ticket} plan={plan}/>
  </div>
}

fn sources(plan: Plan) -> List<Flag> {
  plan.items.filter_map(item => match item.source {
    :desk if plan.marks.has(:stays(item.piece)) => Flag {
      device: :piece(item.piece),
      text: "Stays",
      tone: :stays,
    }
    :desk => none
    :cupboard => Flag { device: :piece(item.piece), text: "From the cupboard", tone: :stock }
    :shop => Flag {
      device: :piece(item.piece),
      text: "Buy for ${item.piece.part.price}",
      tone: :shop,
    }
  })
}

view Parts(ticket: Ticket, plan: Plan) {
  <div class="panel">
    <h3>"Parts"</h3>
    if plan.items.all(item => item.source == :desk) {
      <p class="none">"There's nothing to fetch."</p>
    }
    <ul class="parts" tabindex="-1">
      for piece in plan.pieces_from(:shop) key piece.name() {
        <PartRow piece={piece} note="Buy for ${piece.part.price}"/>
      }
      spares = plan.pieces_from(:cupboard)
      for at, piece in spares key piece.name() {
        // Those of this model that are listed above it have been found.
        found = spares[..at].count(it => it.part == piece.part)
        <PartRow piece={piece} note="From the cupboard">
          <button
            class="small"
            aria-label="{piece.name()} isn't there"
            on.click={tickets.report_missing(ticket, piece.part, found)}
          >
            "It isn't there"
          </button>
        </PartRow>
      }
      for piece in put_away(plan) key piece.name() {
        <PartRow piece={piece} note="No longer needed, so it goes in the cupboard"/>
      }
      for piece in broken_pieces(plan.marks) key piece.name() {
        <PartRow piece={piece} note="Broken, so throw it away"/>
      }
    </ul>
    <p class="total">"To spend"<strong>"${plan.cost.spent}"</strong></p>
  </div>
}

view PartRow(piece: Piece, note: Str, children: view()) {
  <li>
    <div class="thumb"><PartDrawing part={piece.part}/></div>
    <div class="what"><strong>{piece.name()}</strong><small>{note}</small></div>
    children()
  </li>
}
