// Gives out the posts. Members choose in order of number, each from their own list.
import ./rules { Post }

// Each of `asks` is a position in the house rules' posts, and the favorite is first.
pub data Applicant { asks: List<Size>, is_child: Bool, walks_with_child: Bool, years: Int }

// The post that a member got, if any, and those that they put above it.
pub data Choice { post: Size?, refusals: List<Refusal> }

pub data Refusal { post: Size, why: Bar }

pub type Bar = child | walks_with_child | too_few_years(years: Int) | full(last_number: Int)

// How many hold a post so far, and the number of the last of them.
data Uptake { holders: Int = 0, last_number: Int = 0 }

// There's an applicant and a choice for each number on the roll, in order.
pub fn allot(applicants: [Applicant], posts: [Post]) -> List<Choice> {
  var uptakes = List.filled(posts.size, Uptake {}), choices = List<Choice>()
  for at, applicant in applicants {
    choice = choose(applicant, posts, uptakes)
    if choice.post is some(post) {
      uptakes[post] = Uptake { holders: uptakes[post].holders + 1, last_number: at + 1 }
    }

    choices.push(choice)
  }

  choices
}

fn choose(applicant: Applicant, posts: [Post], uptakes: [Uptake]) -> Choice {
  var refusals = List<Refusal>()
  for post in applicant.asks {
    why = first_bar(applicant, posts[post], uptakes[post]) else return Choice { post, refusals }
    refusals.push(Refusal { post, why })
  }

  Choice { post: none, refusals }
}

fn first_bar(applicant: Applicant, post: Post, uptake: Uptake) -> Bar? {
  if applicant.is_child { return :child }
  if applicant.walks_with_child { return :walks_with_child }
  if applicant.years < post.years { return :too_few_years(applicant.years) }
  if uptake.holders >= post.places { return :full(uptake.last_number) }
  none
}
