// Gives out the posts. Members choose in order of number, each from their own list.
import ./rules { Post }

// Each of `asks` is a position in the house rules' posts, and the favorite is first.
pub data Applicant { asks: List<Size>, is_child: Bool, walks_with_child: Bool, years: Int }

// The post that a member got, if any, and those that they put above it.
pub data Choice { post: Size?, refusals: List<Refusal> }

pub data Refusal { post: Size, why: Bar }

pub type Bar = child | walks_with_child | too_few_years(years: Int) | full(last_number: Int)

// How many hold a post so far, and the number of the last of them.
data Uptake { holders: Int = 0, last_number: Int = 0 }

// There's an applicant and a choice for each number on the roll, in order.
pub fn allot(applicants: [Applicant], posts: [Post]) -> List<Choice> {
  claim result.size == applicants.size
  claim every i, choice in result { is_due(choice, applicants[i], result[..i], posts) }

  // No post has more holders than places.
  claim every at, post in posts { holders_of(at, result) <= post.places }

  // Nobody holds a post that they didn't ask for, or can't hold.
  claim every i, choice in result {
    if choice.post is some(post) {
      applicants[i].asks.has(post) and could_hold(applicants[i], posts[post])
    }
  }

  // Nobody junior to me has a post that I asked for and could hold, unless I got it too, or got one
  // that I put higher.
  claim every junior, theirs in result {
    every me in 0..junior {
      every rank, post in applicants[me].asks {
        if theirs.post == post and could_hold(applicants[me], posts[post]) {
          result[me].post is some(mine) and applicants[me].asks[..rank + 1].has(mine)
        }
      }
    }
  }

  var uptakes = List.filled(posts.size, Uptake {}), choices = List<Choice>()
  for at, applicant in applicants {
    invariant choices.size == at and are_uptakes(uptakes, choices, posts)
    invariant every i, choice in choices { is_due(choice, applicants[i], choices[..i], posts) }

    choice = choose(applicant, posts, uptakes)
    if choice.post is some(post) {
      uptakes[post] = Uptake { holders: uptakes[post].holders + 1, last_number: at + 1 }
    }

    choices.push(choice)
  }

  // A post that a junior member got still had a place when I chose.
  prove every junior, theirs in choices {
    every me in 0..junior {
      if theirs.post is some(post) { holders_of(post, choices[..me]) < posts[post].places }
    }
  }

  choices
}

fn choose(applicant: Applicant, posts: [Post], uptakes: [Uptake]) -> Choice {
  claim every earlier: List<Choice> {
    if are_uptakes(uptakes, earlier, posts) { is_due(result, applicant, earlier, posts) }
  }

  var refusals = List<Refusal>()
  for post in applicant.asks {
    why = first_bar(applicant, posts[post], uptakes[post]) else return Choice { post, refusals }
    refusals.push(Refusal { post, why })
  }

  Choice { post: none, refusals }
}

fn first_bar(applicant: Applicant, post: Post, uptake: Uptake) -> Bar? {
  if applicant.is_child { return :child }
  if applicant.walks_with_child { return :walks_with_child }
  if applicant.years < post.years { return :too_few_years(applicant.years) }
  if uptake.holders >= post.places { return :full(uptake.last_number) }
  none
}

// The rules for posts, in README.md's terms. These share no code with the functions above.

// A member is refused each post on their list in turn, until they come to one that's open to them.
pub spec fn is_due(choice: Choice, applicant: Applicant, earlier: [Choice], posts: [Post]) -> Bool {
  choice.refusals.size <= applicant.asks.size
    and choice.post == applicant.asks.get(choice.refusals.size)
    and every rank, refusal in choice.refusals {
      refusal.post == applicant.asks[rank] and is_first_reason(refusal, applicant, earlier, posts)
    }
    and if choice.post is some(at) {
      posts.get(at) is some(post)
        and could_hold(applicant, post)
        and holders_of(at, earlier) < post.places
    }
}

spec fn is_first_reason(
  refusal: Refusal,
  applicant: Applicant,
  earlier: [Choice],
  posts: [Post],
) -> Bool {
  post = posts.get(refusal.post) else return false
  match refusal.why {
    :child => applicant.is_child
    :walks_with_child => not applicant.is_child and applicant.walks_with_child
    :too_few_years(years) => not applicant.is_child
      and not applicant.walks_with_child
      and years == applicant.years
      and years < post.years
    :full(last_number) => could_hold(applicant, post)
      and holders_of(refusal.post, earlier) == post.places
      and is_last_holder(last_number, refusal.post, earlier)
  }
}

pub spec fn could_hold(applicant: Applicant, post: Post) -> Bool {
  not applicant.is_child and not applicant.walks_with_child and applicant.years >= post.years
}

pub spec fn holders_of(post: Int, choices: [Choice]) -> Int {
  choices.count(choice => choice.post == post)
}

spec fn is_last_holder(number: Int, post: Int, choices: [Choice]) -> Bool {
  1 <= number <= choices.size
    and choices[number - 1].post == post
    and every later in number..choices.size { choices[later].post != post }
}

spec fn are_uptakes(uptakes: [Uptake], choices: [Choice], posts: [Post]) -> Bool {
  uptakes.size == posts.size and every at, uptake in uptakes {
    uptake.holders == holders_of(at, choices)
      and uptake.holders <= posts[at].places
      and (uptake.holders == 0 or is_last_holder(uptake.last_number, at, choices))
  }
}
