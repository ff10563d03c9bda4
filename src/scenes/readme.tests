// The first game that README.md shows. Keep the two in step.
import server/scenarios
import ../clerks { Clerk }
import ../goods { Good }
import ../helpers { wheel }
import ../main { Seat, with_traders }
import ./players { send, verdict }

with scenarios

test "README.md's first game runs as shown, whatever the customer wants and whoever the clerk is" {
  (good, clerk) = (each(Good.all[..6]), each(Clerk.all))
  with_traders([Seat { name: "ann", good, clerk }], () => {
    expect send("ann", "try copy -1").contains("\nThat would earn ")
    expect verdict(send("ann", "copy -1"))
      .starts_with("{clerk.title} reads #7 and brings {good.phrase}. You earn ")
    expect send("ann", "wall #7").starts_with("#7 was copied from #{Int(good) + 1} by ann, ")
    expect send("ann", "withdraw #7")
      == "{clerk.title} forgets #7. The wall has #{Int(good) + 1} for {good.phrase}."
    expect send("ann", "picture wheel {wheel}")
      .ends_with("\nYou show the clerks #8 beside a wheel, and it goes up on the wall.")
    expect send("ann", "quit") == "Farewell."
  })
}
