// What a keeper does.
import calls
import server/backend { Tx, User }
import ../share/board { Board }
import ../share/design { Design, max_creatures }
import ../share/plan { Plan }
import ./access
import ./shore { Shore }
import ./state { State }

// Returns the new shore's id.
export mutation create(_: User, edit db: State, edit tx: Tx, plan: Plan) -> Text {
  if not access.may_make_shores(tx.role) { fail calls.forbidden("Only a keeper can make a shore.") }

  id = tx.new_id()
  db.add(id, Shore {
    keeper_id: tx.user_id,
    name: plan.name,
    board: Board { design: design_of(plan) },
  })

  id
}

fn design_of(plan: Plan) -> Design {
  plan.design() else fail calls.invalid("A shore needs from 1 to {max_creatures} creatures.")
}
