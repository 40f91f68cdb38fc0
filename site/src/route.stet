// Where the address leads. It's the only place where a built office is kept.
import router
import ./link { Query }

pub live destination = Query {
  build: router.query("build"),
  subject: router.query("subject"),
  storm: router.query("storm"),
}.destination()
