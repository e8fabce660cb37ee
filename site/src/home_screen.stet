// The first address, which leads each person to the screen that they work in.
import router
import ../../src/account
import ./layout { Shell }

view Home() at "/" in Shell {
  live me = await Server.account.me()

  task go_on {
    match @me.role {
      :learner => router.replace("/today")
      :weigher => router.replace("/weigh")
      :trainer => router.replace("/learners")
    }
  }

  <main></main>
}
