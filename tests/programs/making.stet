// Makes a heap, for test/making.sh. Its numbers are arguments, so the compiler can't refuse them.
import onceheap { OnceHeap }

fn main() {
  numbers = Env.args().map(arg => arg.to_int() else panic("give PAGES PLACES DEPTH"))
  _ = OnceHeap.new(numbers[0], numbers[1], numbers[2])
  Console.print("made")
}
