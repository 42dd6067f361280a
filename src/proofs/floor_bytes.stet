// Nothing calls this. It's here to be proved.
part of floor

// No floor that the game can make is refused.
pub proof fn floor_reads_back(floor: Floor) {
  claim bytes.try_decode<Floor>(bytes.encode(floor)) == floor
}
