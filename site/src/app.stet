// Opens the puzzle that the page's address names.
import router
import site
import ./address { Address }
import ./desk { Desk }
import ./saves

const config = site.Config { base: "./" }

view Page() {
  live linked = Address.read(router.query("street") else "", router.query("code") else "")
  live current = @linked else saves.book.latest

  // The address always names the puzzle, so that it can be sent to a friend.
  task fill_in_address {
    run while @linked is none

    router.replace(@current.link())
  }

  <title>"{@current.title()} · A Code of Window Blinds"</title>
  <Desk key={@current.title()} address={@current}/>
}
