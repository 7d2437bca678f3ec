import ../sample_code { labels_of_work }

const listed = "thread threading.Thread target\nthread app.spawn 1"

test "each call of a thread start passes its own arguments to its own work" {
  source = """
    def spawn(job, then): Thread(target=job, args=(then,))
    def weigh(then): then()
    def log(then): pass
    spawn(weigh, print)
    spawn(log, work)
    """

  expect labels_of_work(source, listed) == ""
}

test "a method under a thread start's decorator gets its object and the wrapper's arguments" {
  source = """
    def spawn(job): return lambda self: Thread(target=job, args=(self, work))
    class Scale:
      def tell(self, then): then()
      @spawn
      def weigh(self, then): self.tell(then)
    Scale().weigh()
    """

  expect labels_of_work(source, listed) == "Scale.weigh"
}

test "a thread start that passes its work back to itself is traced to an end" {
  again = each("job", "[job]", "Box().job", "functools.partial(job, job)", "job(job)")
  source = """
    import functools
    class Box: pass
    def spawn(job): Box.job = job; job(work); spawn({again})
    def weigh(then): then(); return then
    spawn(weigh)
    """

  expect labels_of_work(source, listed).words().has("weigh")
}
