// A stand-in is an instance that the exhibit isn't seen to make, but a library may.
//
// A base class whose methods a library calls gets one even if the exhibit makes its subclasses.
// What only they are given is `:absent` there. If it were left empty, `self.root.after(0, show)`
// would be taken for a call that isn't listed, and run `show` on the library's thread.
part of tracer

fn Tracer.make_stand_in(edit self, class: ClassId) {
  var invocation = @from_nowhere(@program.classes[class].site)
  if @is_only_a_base(class) {
    arguments = @new_container(@cells.at(:unplaced(invocation.site, invocation.result)))
    @cells.add(@entry(arguments), :absent)
    invocation.arguments.spread.push(arguments.origin)
  }

  @construct(class, invocation)
}

fn Tracer.is_stand_in(self, instance: Object) -> Bool {
  instance.site == @program.classes[instance.class].site
}

fn Tracer.is_only_a_base(self, class: ClassId) -> Bool {
  @background.fits.classes.get(class)?.stored_by_subclasses is not none
}

fn Tracer.is_left_to_subclasses(self, object: Object, attribute: Str) -> Bool {
  @background.fits.classes.get(object.class)?.stored_by_subclasses is some(stored)
    and stored.has(attribute)
    and @is_stand_in(object)
}

// Returns the attributes that some instances' methods assign to self.
fn Tracer.stored_names(edit self, instances: [Object]) -> Set<Text> {
  var names = Set<Text>()
  for ancestor in @ancestors(instances.map(instance => class_value(instance.class))) {
    if namespace_of(@program, ancestor) is some(namespace) { names.add_all(namespace.own_names) }
  }

  names
}
