import browser
import ./rules/review { Review }

// Offers a file whose name says which review it's from.
pub fn download(review: Review, name: Str, contents: Str) {
  Files.download(File([contents], "access-{review.directory.as_of}-{name}"))
}
