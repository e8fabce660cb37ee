// The first address, which leads each person to the screen that they work in.
import router
import ./layout { Shell }

view Home() at "/" in Shell {
  task go_on { router.replace("/ladder") }

  <main></main>
}
