// Where the address leads. It's the only place where a built office is kept.
import router
import worker
import ./link { Query }
import ./par { Finding, Rating }
import ./plan { Plan }

pub live destination = Query {
  office: router.query("office"),
  build: router.query("build"),
  subject: router.query("subject"),
  names: router.query("names"),
  storm: router.query("storm"),
}.destination()

live built: Plan? = if @destination is :office(draft) | :build(draft) { draft.plan } else { none }

var latest: Rating? = none

// What's known of the built office. That's none while its par is being worked out.
pub live finding: Finding? = if @built is some(office) { par.known(office, @latest) } else { none }

// The search is made on another thread, so that building can go on. A change stops it.
task work_out_par {
  restart on @built

  office = @built else return
  if @finding is not none { return }

  // If the worker's script can't be loaded, a pause is better than no answer.
  @latest = await worker.run(() => Rating(office)) else Rating(office)
}
