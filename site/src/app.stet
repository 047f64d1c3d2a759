// The page. Each screen is a view with an address, in one of the files that's imported here.
import calls { CallError }
import ./layout { Doorway, Layout }
import ./account_screen
import ./people_screen
import ./pipes_screen
import ./reset_screens
import ./show_screen
import ./shows_screen
import ./sign_in { SignInForm }
import ./sign_off
import ./undo_button
import ../../src/approvals
import ../../src/undo

// No screen signs a revision other than the one that the person was asked about, and said yes to.
claim before Server.approvals.sign(seen) { sign_off.agrees_to_sign(seen.value, _) returned true }

// Nor does any undo a change other than the one that they were asked about, and said yes to.
claim before Server.undo.take_back(seen) { undo_button.agrees_to_undo(seen.value) returned true }

// This takes a screen's place if there's no such address, or if a query that the screen awaits is
// refused.
view ErrorPage(error: CallError) at else in Layout {
  // If a session has just ended, the layout is already offering a sign-in.
  if error.kind is :signed_out and not Server.session_ended {
    <SignInForm/>
  } else {
    <Doorway heading={error.message}><a href="/">"Back to the shows"</a></Doorway>
  }
}
