import ./plain

test "every short file is judged as by the plain version, however it arrives" {
  bytes: [u8; 6] = [0xFF, 0xFE, 0, '\r', '\n', '.']
  (size, chunk_size) = (each(0..6), each(1, 2, 3, 5))
  for number in 0..bytes.size.pow(size) {
    file = List.filled_by(size, at => bytes[number / bytes.size.pow(at) % bytes.size])
    var line = FirstLine.new()
    for chunk in file.chunks(chunk_size) {
      line.add(chunk)
      if line.is_decided() { break }
    }

    expect line.refusal == plain.refusal(file).map(word => {
      if word == "CR" { FileRefusal.lone_cr } else { FileRefusal.not_utf8 }
    })
  }
}
