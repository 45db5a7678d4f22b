// Lets tests give the program's code a file that's in memory.
import ./recording { Recording }

pub fn read_at(file: [u8], at: Size, edit into: [u8]) { into.copy_from(file[at..at + into.size]) }

pub fn reader(take file: List<u8>) -> fn(Size, edit [u8]) { read_at(file, _, _) }

pub fn open(file: [u8]) -> Recording { recording.open(file.size, reader(file)) }
