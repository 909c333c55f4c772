// The night and day shifts seldom meet, so they leave each other comments on a fault.
import server/backend { Tx }
import ./access
import ./desk
import ./records { Explanation, Remark }
import ./state { stamp, State }

export mutation add(edit db: State, edit tx: Tx, number: Int, text: Explanation) {
  access.permit(tx.role, :comment)
  _ = desk.fault(db, number)
  db.remarks.insert((number, tx.new_id()), Remark { kind: :comment(text), signed: stamp(tx) })
}
