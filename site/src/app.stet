import ./desk { Desk }
import ./generator { Address }

view Page() { <Desk address={Address { street: :blossom, number: 1 }}/> }
