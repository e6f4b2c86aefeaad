// The page. Each screen is a view with an address. To add one, write it in a file of its own and
// import that file here.
import calls { CallError }
import site
import ./layout { Layout }
import ./account_screen
import ./home_screen
import ./people_screen
import ./consultation_screen
import ./details_screen
import ./theme_screen
import ./themes_screen
import ./points_screen
import ./recording_screen
import ./my_points_screen
import ./approval_screen
import ./confirmation_screen
import ./report_screen
import ./checklist_screen
import ./preview_screen
import ./reset_screens
import ./sign_in { SignInForm }

// Dates are written the New Zealand way, which only the browser knows.
const config = site.Config { render: :in_browser }

// This takes a screen's place if there's no such address, or if a query that the screen awaits is
// refused.
view ErrorPage(error: CallError) at else in Layout {
  // If a session has just ended, the layout is already offering a sign-in.
  if error.kind is :signed_out and not Server.session_ended {
    <SignInForm/>
  } else {
    <h1>{error.message}</h1>
    <a href="/">"Go to the consultations"</a>
  }
}
