// A mailbox gets one account, however its address is spelled.
import server/scenarios { anonymous }
import ./account { code_to_join, joined, post_join }
import ./main { play }

with scenarios

test "one person can't join again by changing what follows the plus" {
  play(() => {
    _ = joined("eve+1")
    expect post_join("eve+2", code_to_join("eve+2")).contains("That mailbox already has an account")
    expect anonymous().send(Server.account.sign_in("eve+2@example.com", "a-password")) fails _
  })
}
