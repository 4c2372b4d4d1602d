// Sends each person to the screen that they most likely came for.
import router
import ../../src/account
import ./shell { Shell }

view HomeScreen() at "/" in Shell {
  live me = await Server.account.me()

  task go_on {
    router.replace(if @me.is_manager { "/overview" } else { "/check-in" })
  }
}
