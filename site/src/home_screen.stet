// Sends each person to the screen that they most likely came for.
import router
import ./shell { Shell }

view HomeScreen() at "/" in Shell {
  task go_on { router.replace("/check-in") }
}
