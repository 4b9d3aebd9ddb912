// What happens when a thing comes down on someone.
import ./activities { Activity }
import ./things { Condition, Thing }

pub type Luck = lucky | harmless | disaster

// `remark` is said by whoever it lands on. In these tables, THING stands for the thing's name.
pub data Outcome { luck: Luck, remark: Text }

fn lucky(remark: Str) -> Outcome { Outcome { luck: :lucky, remark } }
fn harmless(remark: Str) -> Outcome { Outcome { luck: :harmless, remark } }
fn disaster(remark: Str) -> Outcome { Outcome { luck: :disaster, remark } }

// A thing has landed on its own search party.
pub table found(thing: Thing) -> Outcome {
  :phone    => lucky("Found it! And they're still holding!")
  :teapot   => lucky("There you are. And nicely brewed.")
  :diary    => lucky("It came back to me. Unlike Denise.")
  :hat      => lucky("I knew that those roses would crack.")
  :wig      => lucky("Heel, boy. We shall never speak of this.")
  :speech   => lucky("All ninety pages! Nobody leave!")
  :ring_box => lucky("Bea! I've got them! Have I missed anything?")
  else      => lucky("The THING! I knew that it was here.")
}

pub table on_nobody(condition: Condition) -> Outcome {
  :spinning   => harmless("I threw that a WEEK ago. It's still spinning!")
  :lit        => harmless("Still lit, and nobody saw. I'll stamp on it.")
  :dripping   => harmless("A week in the air, and it's no drier.")
  :warm       => harmless("Still warm. The five-second rule applies.")
  :blaring    => harmless("Shh! It's still on the same note!")
  :wriggling  => harmless("Welcome back. You haven't missed much.")
  :secret     => harmless("Nobody saw. Back up my jumper you go.")
  :fluttering => harmless("A perfect landing, and no witnesses.")
}

// A spot can be empty at the wedding, but there are guests all round it.
pub table on_nobody_at_the_wedding(condition: Condition) -> Outcome {
  :lit        => harmless("Mind your hats, everyone. I'll stamp on it.")
  :secret     => harmless("Look at the bride, everyone! Up my jumper you go.")
  :fluttering => harmless("A perfect landing. Thank you, thank you.")
  else        => on_nobody(condition)
}

pub table on_search(condition: Condition) -> Outcome {
  :spinning   => harmless("Not what I'm looking for. Close, though.")
  :lit        => disaster("I wanted a torch, not an inferno!")
  :dripping   => disaster("Now all the clues are wet!")
  :warm       => harmless("No luck yet, but I've found lunch.")
  :blaring    => disaster("I thought that was the detector! I've dug six feet!")
  :wriggling  => disaster("It's trampling the evidence!")
  :secret     => disaster("I wasn't looking for THIS. But I'm reading it.")
  :fluttering => harmless("No, that's the THING. Keep looking.")
}

// Some meetings deserve a joke of their own, whatever condition the thing is in.
pub table special(activity: Activity, thing: Thing) -> Outcome? {
  :inspection | :wig           => lucky("Ah. There it is. It was there all along. Full marks.")
  :inspection | :report_card   => disaster("I remember this one. I enjoyed writing it.")
  :inspection | :bouquet       => lucky("For me? Nobody has ever... Full marks.")
  :nap        | :bouquet       => lucky("Me next? Somebody warn the vicar.")
  :nap        | :birthday_cake => lucky("A surprise party! And I'm warm at last!")
  :digging    | :sausage       => lucky("Woof. (I always knew that this day would come.)")
  :statue     | :gnome         => lucky("Norman! You came back! Meet your enormous son.")
  _           | _              => none
}

pub table on_activity(activity: Activity, condition: Condition) -> Outcome {
  :barbecue   | :spinning   => disaster("My grill! It had three good legs!")
  :barbecue   | :lit        => lucky("It's lit! I have made FIRE!")
  :barbecue   | :dripping   => disaster("It had very nearly started to smoke!")
  :barbecue   | :warm       => lucky("One hot THING! I don't even remember cooking it.")
  :barbecue   | :blaring    => harmless("I didn't know that it had a timer.")
  :barbecue   | :wriggling  => disaster("The lunch is fighting back!")
  :barbecue   | :secret     => disaster("Ah, kindling. Hang on. What's all this? PIP!")
  :barbecue   | :fluttering => harmless("A free oven glove. How thoughtful.")

  :marrow     | :spinning   => disaster("Eight months! He was going to be a champion!")
  :marrow     | :lit        => disaster("I didn't want it ROASTED!")
  :marrow     | :dripping   => lucky("Rain! Very local rain! Drink, my beauty!")
  :marrow     | :warm       => harmless("I suppose that it's all compost in the end.")
  :marrow     | :blaring    => harmless("They do say that music helps them grow.")
  :marrow     | :wriggling  => disaster("Get off! That is not a salad bar!")
  :marrow     | :secret     => harmless("Mulch. I never read mulch.")
  :marrow     | :fluttering => harmless("A little shade. It can't hurt.")

  :washing    | :spinning   => harmless("Straight into the pillowcase. Not a mark.")
  :washing    | :lit        => disaster("I wanted them dry. Not THIS dry!")
  :washing    | :dripping   => disaster("They were one minute from dry. ONE!")
  :washing    | :warm       => disaster("Hot THING, all down my good sheets!")
  :washing    | :blaring    => harmless("That'll be the spin cycle finishing.")
  :washing    | :wriggling  => disaster("There is a THING in your father's pants!")
  :washing    | :secret     => disaster("What's this in the peg bag? Oh, IS it? PIP!")
  :washing    | :fluttering => lucky("The THING, aired and pegged! I'm better than I knew.")

  :yoga       | :spinning   => disaster("Breathe in, and... OW!")
  :yoga       | :lit        => disaster("This is NOT what hot yoga means!")
  :yoga       | :dripping   => disaster("I am a calm lake. I am a SOAKING calm lake.")
  :yoga       | :warm       => disaster("There is THING in my chakras.")
  :yoga       | :blaring    => disaster("Ten minutes! I asked for TEN MINUTES!")
  :yoga       | :wriggling  => disaster("There's no such pose as Downward THING!")
  :yoga       | :secret     => disaster("I have received enlightenment. PIP!")
  :yoga       | :fluttering => harmless("It's gone dark. I must be getting good.")

  :nap        | :spinning   => disaster("Air raid! Fetch my helmet and my lawyer!")
  :nap        | :lit        => disaster("I'm not ready to be cremated!")
  :nap        | :dripping   => disaster("I dreamed that I was on the Titanic again!")
  :nap        | :warm       => harmless("Mmf. Just leave it on the tray, nurse.")
  :nap        | :blaring    => lucky("Ten to bingo! Bless that THING!")
  :nap        | :wriggling  => disaster("Cold feet, Harold! ...You're not Harold!")
  :nap        | :secret     => harmless("No use, dear. I haven't got my readers.")
  :nap        | :fluttering => lucky("Somebody's tucked me in. What a good child.")

  :bonfire    | :spinning   => harmless("That's given it a nice poke.")
  :bonfire    | :lit        => disaster("Well, there goes the hedge.")
  :bonfire    | :dripping   => lucky("Just as it reached the fence! Buckets down, everyone!")
  :bonfire    | :warm       => harmless("It was overdone already.")
  :bonfire    | :blaring    => disaster("I jumped so hard that my teeth went in!")
  :bonfire    | :wriggling  => harmless("Over the flames and away. Show-off.")
  :bonfire    | :secret     => lucky("More rubbish? In it goes. Nobody will ever know.")
  :bonfire    | :fluttering => disaster("I've raked it out, but it's kippered. So am I.")

  :fishing    | :spinning   => disaster("That was my first nibble in nine years!")
  :fishing    | :lit        => harmless("How nice. A Viking funeral.")
  :fishing    | :dripping   => harmless("The pond seems slightly wetter.")
  :fishing    | :warm       => harmless("They won't take that either, you know.")
  :fishing    | :blaring    => disaster("Every fish has just left the county!")
  :fishing    | :wriggling  => lucky("I caught a THING! Bea! I can PROVIDE!")
  :fishing    | :secret     => disaster("I've hooked a... oh my. I shall have to tell someone.")
  :fishing    | :fluttering => harmless("Not a fish. Still, a personal best.")

  :band       | :spinning   => harmless("Nice cymbal. Bit late.")
  :band       | :lit        => lucky("PYROTECHNICS! Good night, Wembley!")
  :band       | :dripping   => disaster("You've made my drums go soggy!")
  :band       | :warm       => harmless("Our first thrown food. We've arrived.")
  :band       | :blaring    => lucky("That's the sound! The THING is in the band!")
  :band       | :wriggling  => disaster("I will not be upstaged by a THING!")
  :band       | :secret     => disaster("Lyrics? Wait. These aren't lyrics. MUM!")
  :band       | :fluttering => harmless("The fans are throwing laundry already.")

  :cricket    | :spinning   => lucky("What a delivery! And that's SIX!")
  :cricket    | :lit        => disaster("I know they're called the Ashes, but really!")
  :cricket    | :dripping   => disaster("Wet THING stopped play.")
  :cricket    | :warm       => disaster("I middled it. It's in my ears.")
  :cricket    | :blaring    => harmless("No heckling from the stands, please.")
  :cricket    | :wriggling  => disaster("I'm out for a duck! Or whatever that is!")
  :cricket    | :secret     => harmless("Wide. I'm not even looking at it.")
  :cricket    | :fluttering => harmless("Is that the other side surrendering?")

  :tea        | :spinning   => disaster("Smitten! Right in the saucer!")
  :tea        | :lit        => disaster("I preach about this. I don't expect it at TEA.")
  :tea        | :dripping   => disaster("I have already BEEN baptised!")
  :tea        | :warm       => lucky("Manna! And still warm! I shall mention you on Sunday.")
  :tea        | :blaring    => disaster("The last trump! And I haven't packed!")
  :tea        | :wriggling  => harmless("All creatures great and sudden.")
  :tea        | :secret     => harmless("I never read other people's confessions.")
  :tea        | :fluttering => harmless("Ah. Something for the jumble sale.")

  :digging    | :spinning   => lucky("Woof! (The sky threw it! Best day ever!)")
  :digging    | :lit        => harmless("Woof. (Buried it. It's what I do.)")
  :digging    | :dripping   => disaster("Woof! (Now I'll go and shake indoors.)")
  :digging    | :warm       => harmless("Woof. (I have eaten worse.)")
  :digging    | :blaring    => disaster("Awoooo! (I shall sing until dawn.)")
  :digging    | :wriggling  => disaster("Woof! (Chase it through the HOUSE!)")
  :digging    | :secret     => lucky("Burp. (What THING?)")
  :digging    | :fluttering => disaster("Grrr! (It's in nine pieces now.)")

  :inspection | :spinning   => disaster("Low-flying THING. Minus ten points.")
  :inspection | :lit        => disaster("My clipboard is alight. Minus fifty.")
  :inspection | :dripping   => disaster("Drainage, poor. Inspector, wet.")
  :inspection | :warm       => disaster("Bribery! And down my neck!")
  :inspection | :blaring    => disaster("I shall note that, when I can hear myself.")
  :inspection | :wriggling  => lucky("A THING! Keep it off! Full marks! Goodbye!")
  :inspection | :secret     => disaster("Well, well. I shall read this out in assembly.")
  :inspection | :fluttering => harmless("Litter. I shall overlook it, once.")

  :trampoline | :spinning   => lucky("A double somersault, with THING! Did Denise see?")
  :trampoline | :lit        => disaster("The ring of fire is meant to be ABOVE it!")
  :trampoline | :dripping   => disaster("Slippery! Slippery! HEDGE!")
  :trampoline | :warm       => harmless("In-flight catering. Cool.")
  :trampoline | :blaring    => harmless("It goes WAH-wah, WAH-wah. Deep.")
  :trampoline | :wriggling  => lucky("Me and this THING are joining the circus!")
  :trampoline | :secret     => disaster("I can... read a bit... on every... bounce! MUM!")
  :trampoline | :fluttering => harmless("I've got a cape now. Whatever.")

  :statue     | :spinning   => disaster("His nose! Why is it ALWAYS the nose?")
  :statue     | :lit        => disaster("Big Norman! He's only papier-mache!")
  :statue     | :dripping   => disaster("His face is running!")
  :statue     | :warm       => harmless("An offering. He is pleased.")
  :statue     | :blaring    => lucky("A fanfare! I give you... Big Norman!")
  :statue     | :wriggling  => harmless("Every great statue gets a visitor.")
  :statue     | :secret     => disaster("I'll just read the plaque. This isn't the plaque. PIP!")
  :statue     | :fluttering => lucky("Veiled in the nick of time! And... ta-da!")

  :photo      | :spinning   => disaster("That lens was older than the bride!")
  :photo      | :lit        => lucky("A flash! Perfect! You all look almost pleasant.")
  :photo      | :dripping   => disaster("It will have to be a watercolour.")
  :photo      | :warm       => disaster("I said CHEESE, not THING!")
  :photo      | :blaring    => lucky("Everyone looked up at once! Got it!")
  :photo      | :wriggling  => disaster("Thirty-six pictures, and all of a THING!")
  :photo      | :secret     => disaster("Hold it still. I'll have it enlarged.")
  :photo      | :fluttering => harmless("Soft focus. It's a kindness.")

  :toast      | :spinning   => lucky("That's got the cork out! To the happy couple!")
  :toast      | :lit        => disaster("That's not what I meant by a toast!")
  :toast      | :dripping   => disaster("There isn't a dry eye. Or a dry anything.")
  :toast      | :warm       => harmless("They don't usually throw food this early.")
  :toast      | :blaring    => disaster("I'm being played off! I've only said hello!")
  :toast      | :wriggling  => disaster("Ladies and gentlemen, RUN!")
  :toast      | :secret     => lucky("Just what I needed! Now, about Margate...")
  :toast      | :fluttering => harmless("Thank you. I did need to mop my brow.")

  :vows       | :spinning   => disaster("Does anyone object? Other than the THING?")
  :vows       | :lit        => disaster("Till death us do... TAKE COVER!")
  :vows       | :dripping   => lucky("That's brought the bride round! She does! She does!")
  :vows       | :warm       => disaster("You may now wipe the bride.")
  :vows       | :blaring    => disaster("I SAID, DO YOU TAKE THIS... OH, NEVER MIND!")
  :vows       | :wriggling  => lucky("And now we release the... THING! How moving!")
  :vows       | :secret     => disaster("Our first reading is... good heavens.")
  :vows       | :fluttering => harmless("A blessing from above. Lightly used.")

  :buffet     | :spinning   => disaster("Straight through four hundred vol-au-vents!")
  :buffet     | :lit        => lucky("Every candle at once! I planned that.")
  :buffet     | :dripping   => disaster("Everything is soup now!")
  :buffet     | :warm       => lucky("A hot THING, right in the gap! Dinner is served!")
  :buffet     | :blaring    => harmless("That'll do for a dinner gong.")
  :buffet     | :wriggling  => disaster("It's in the trifle! It's SWIMMING!")
  :buffet     | :secret     => disaster("This isn't the menu. This is EVIDENCE.")
  :buffet     | :fluttering => harmless("One more napkin. Fine.")

  :jelly      | :spinning   => lucky("It caught the THING! What a centrepiece!")
  :jelly      | :lit        => disaster("Ninety packets, and now it's a drink!")
  :jelly      | :dripping   => disaster("It had only just set!")
  :jelly      | :warm       => harmless("Jelly and THING. It's traditional. Eat.")
  :jelly      | :blaring    => disaster("It's wobbling! It's going to GO!")
  :jelly      | :wriggling  => disaster("Something is doing lengths in it!")
  :jelly      | :secret     => disaster("I can read it right through the jelly. PIP!")
  :jelly      | :fluttering => harmless("That'll keep the wasps off.")

  :tent       | :spinning   => disaster("That was the pole, darling. The only pole.")
  :tent       | :lit        => disaster("I did promise you a night under the stars.")
  :tent       | :dripping   => disaster("The man said that it was waterproof!")
  :tent       | :warm       => lucky("Room service! I told you it was a good hotel.")
  :tent       | :blaring    => disaster("We were having a lie-in!")
  :tent       | :wriggling  => disaster("Darling, is that your foot?")
  :tent       | :secret     => harmless("We're not reading anything this week.")
  :tent       | :fluttering => lucky("A blanket, of sorts! Marriage is wonderful.")
}
