// A small world that the tests share, whose numbers can be worked out by hand.
import ./village { Village }

// Each row is wading, pulling and balance.
pub const sample_village = Village {
  strengths: [
    [7, 1, 4],  // You
    [1, 7, 4],  // Acorn
    [4, 4, 4],  // Bramble
    [4, 1, 7],  // Clover
    [4, 7, 1],  // Dewdrop
    [4, 4, 4],  // Ember
  ],
}
