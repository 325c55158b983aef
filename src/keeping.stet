// What a keeper does.
import calls
import server/backend { After, Tx, User }
import ../share/board { Board }
import ../share/design { Design, max_creatures }
import ../share/plan { Plan }
import ./access
import ./codes
import ./shore { Shore }
import ./state { State }

// Returns the new shore's id. A transaction can't draw a random code, so that's done before it.
export mutation create(_: User, plan: Plan) -> After<NewShore, Text> {
  After(NewShore { plan, code: codes.random() })
}

data NewShore { plan: Plan, code: Text }

NewShore is backend.Change {
  fn save(self, _user: User, edit db: State, edit tx: Tx) -> Text {
    if not access.may_make_shores(tx.role) {
      fail calls.forbidden("Only a keeper can make a shore.")
    }

    (id, board) = (tx.new_id(), Board { design: design_of(@plan) })
    db.add(id, Shore { keeper_id: tx.user_id, name: @plan.name, code: @code, board })
    id
  }
}

fn design_of(plan: Plan) -> Design {
  plan.design() else fail calls.invalid("A shore needs from 1 to {max_creatures} creatures.")
}
