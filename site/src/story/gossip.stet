// What the wash shows about a neighbour who's named by mistake. Nobody takes offence.
import ./islanders { Islander }

pub table gossip_about(islander: Islander) -> Str {
  :morag  => "All she’s hiding is a hot scone, and it’s for me. “Good guess, pet. Count again.”"
  :angus  => "All he’s hiding is that he’s sweet on Morag, and everybody knew that. “I do smell of the sea,” he admits."
  :peigi  => "She has a kitten up her cardigan. “Eighty-one,” she says, “and still taken for a mermaid.”"
  :kirsty => "She’s been building a boat in the byre, all by herself. It’s a very good boat."
  :donald => "He has his fiddle under the table, in case anyone should ask. He hopes someone will."
  :flora  => "It’s her that leaves flowers on our step. She says she doesn’t know what we mean."
  :una    => "She has a doctor’s book open on her knee, and she hasn’t missed a thump all night."
  :hector => "He has an orphan lamb in his coat. “My hands are always that cold,” he says kindly."
  :seonag => "Her head is full of stars, that’s all. She can steer to the mainland by them."
  :bella  => "Her pockets are full of toffee. She sends it round the table, a seat at a time."
  :roddy  => "He knits under the table between thumps. He’s just turned a heel, and would like it admired."
  else    => "She’s had a cup of tea on her knee the whole song, and hasn’t spilt a drop."
}
