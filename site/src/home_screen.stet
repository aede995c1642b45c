// The first screen.
import ../../src/account
import ./shell { Shell }

view HomeScreen() at "/" in Shell {
  live name = await Server.account.my_name()

  <h1>"Hello, {@name}"</h1>
}
