// The routes by which an admin sets up brokers.
import json { Json }
import server/http { Created, Reply, Request, Response }
import server/verbs { Verbs }
import ./access { Admin }
import ./state { database, Brokerage, Name }

pub fn add_routes(edit router: http.Router<Text>) { router.write("POST /brokers", create) }

data NewBroker is Json { name: Name }
data BrokerView is Json { id: Text, name: Text }

fn create(admin: Admin, request: Request, new: NewBroker) -> Response {
  database.write(request, admin, (state, tx) => {
    id = tx.new_id()
    state.brokers.insert(id, Brokerage { name: new.name })
    Created(BrokerView { id, name: new.name }).respond()
  })
}
