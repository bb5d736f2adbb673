# A board that has grown over a few years, and has some things to mend.
title: Maya's board

# One press takes her about as much as waiting for three steps.
wait: 1
press: 3
buried above: 24
grid: 5 by 6

favorite: Wait, I'm not finished | 20 a day
favorite: I love you | 3 a day
favorite: That's so funny
favorite: Please move me | 8 a day
favorite: My hip hurts | 6 a day
favorite: Leave me alone | 2 a day
favorite: Pizza, please
favorite: Play Taylor Swift
favorite: Text Jasmine
favorite: I know the answer
favorite: Hot chocolate
favorite: Knock knock
favorite: Merry Christmas | 0 a day
favorite: Talk to me, not my mom | 4 a day

page: Home
| -> Quick  | Yes       | No         | Wait, I'm not finished
| -> Chat   | -> Body   | -> Feelings | -> People
| -> School | -> Food   | Hello      | Goodbye   | Thank you
| More      | Stop      | Again      | All done  | Help
| Please    | Sorry     | Maybe      | Later     | -> Fun | -> Music

page: Quick
| -> Music | Please move me | I need the bathroom | -> Home
| Come here | Look at this  | That's wrong

page: Chat
| How are you? | What's new? | Me too | -> Home
| No way!      | Tell me more | That's so funny
| -> Opinions  | -> Jokes

page: Opinions
| I like it | I hate it | That's boring | -> Chat
| That's not fair | Whatever | -> Home

page: Jokes
| Want to hear a joke? | Just kidding | -> Knock-knock

page: Knock-knock
| Knock knock | Lettuce | Lettuce in, it's cold!
| -> Jokes

page: Body
| I'm hot | I'm cold | I'm tired | -> Home
| -> Pain | -> Position

page: Pain
| A little | A lot | Get the nurse | -> Body
| -> Upper body | -> Lower body

page: Upper body
| My head hurts | My neck hurts | My arm hurts | -> Home

page: Lower body
| My foot hurts | My knee hurts | -> Home
| My leg is stiff | My back hurts | My hip hurts

page: Position
| Sit me up | Tilt me back | Loosen my strap | -> Home

page: Feelings
| I'm happy | I'm sad | I'm worried | -> Home
| I'm excited | I'm bored | -> Angry

page: Angry
| I'm annoyed | Stop that | -> Feelings
| I need a break | Not now | Leave me alone

page: People
| -> Family | -> Friends | Who is that? | -> Home

page: Family
| Mom | Dad | Grandma | -> Home
| I miss you | Good night | I love you

page: Friends
| Text Jasmine | Call Theo | Can we hang out? | -> Home
| -> Games

page: School
| I know the answer | I have a question | I need more time | -> Home
| -> Math | -> Art | -> Snacks

page: Math
| Add | Subtract | Calculator, please | -> School

page: Art
| Paint | Clay | A different color

page: Food
| I'm hungry | I'm full | -> Home
| -> Drinks | -> Meals | -> Snacks

page: Drinks
| Water | Juice | Hot chocolate | -> Food

page: Meals
| Pizza, please | Pasta | Tacos | -> Food

page: Snacks
| Yogurt | Banana | Chocolate | -> Home

page: Fun
| Let's go out | -> Games | -> Shows | -> Home

page: Games
| My turn | Your turn | I win! | -> Home

page: Shows
| Next episode | Pause it | Subtitles on | -> Home

page: Music
| Play Taylor Swift | Louder | Skip this one | -> Home

page: Holidays
| Happy birthday | Merry Christmas | -> Home
