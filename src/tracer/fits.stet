// Finding the functions and the methods that `background` lines fit.
//
// That depends on each class's bases, which are only known once the program has been traced. So a
// scout traces it first.
part of tracer

type Fits {
  functions: Set<FunctionId> = Set(),  // Methods aren't among these.
  classes: Map<ClassId, FittedClass> = Map(),
  holders: Set<Variable> = Set(),      // The variables of those functions and methods.
  decorations: Set<SiteId> = Set(),    // Where their decorators are applied.
  stood_in_for: Set<ClassId> = Set(),  // These would get a stand-in if there were no such lines.
  lines: Set<Int> = Set(),             // Those that fit any of the exhibit's functions.
}

type FittedClass {
  methods: Set<Text>,
  is_made: Bool,                     // Whether the exhibit makes an instance of just this class.
  stored_by_subclasses: Set<Text>?,  // The attributes of those that it makes instead, if any.
}

fn find_fits(take scout: Tracer) -> Fits {
  scout.trace_as_scout()

  program = scout.program
  members = Set.of(program.classes.flat_map(class => class.namespace.members.values()))
  var fits = Fits {}, named_methods = Set<Variable>()
  for id, function in program.functions {
    if function.kind is :top_level { continue }
    fitting = scout.background.lines.filter(line => line.matches(function.name))
    if fitting.is_empty() { continue }

    fits.lines.extend(fitting.map(line => line.line))
    if function.variable is some(variable) and members.has(variable) {
      named_methods.add(variable)
    } else {
      fits.functions.add(id)
      if function.variable is some(variable) { fits.holders.add(variable) }
    }
  }

  for class in 0..program.classes.size {
    scout.fit_class(edit fits, class, named_methods)
    if scout.instances_of(class)
        .any(instance => instance.class == class and scout.is_stand_in(instance)) {
      fits.stood_in_for.add(class)
    }
  }

  fits.decorations = decorations_of(program, fits.holders)
  fits
}

// Goes back from some variables, through any aliases, to the decorators that filled them.
fn decorations_of(program: Program, take holders: Set<Variable>) -> Set<SiteId> {
  var sites = Set<SiteId>()
  for function in program.functions {
    for step in reverse function.steps {
      match step {
        :assign(to, source) | :define_member(to, _, _, source, _) if holders.has(to) =>
          _ = holders.add(source)
        :call(to, _, arguments, site)
            if holders.has(to) and program.sites[site].purpose is :decorate => {
          sites.add(site)
          holders.extend(arguments.positional)
        }
        else => {}
      }
    }
  }

  sites
}

// `named_methods` are those that a line fits by the name in the report. A private one has another
// name in its class.
fn Tracer.fit_class(edit self, edit fits: Fits, class: ClassId, named_methods: Set<Variable>) {
  program = @program
  var class_names = List<Text>(), member_names = Set<Text>(), methods = Set<Text>()
  for ancestor in @ancestors([class_value(class)], :written) {
    if ancestor is :library(name) | :library_result(name) { class_names.push(name) }
    :object(own) = ancestor else continue
    class_names.push(program.classes[own.class].name)
    if @background.assigned_members.get(own.class) is some(names) { member_names.add_all(names) }
    for name, variable in program.classes[own.class].namespace.members {
      member_names.add(name)
      if named_methods.has(variable) { methods.add(name) }
    }
  }

  fitting = @background.lines.filter(line => class_names.any(name => line.fits_class(name)))
  if fitting.is_empty() { return }

  for line in fitting {
    for name in member_names.filter(name => line.fits_member(name)) {
      held = @held_by(class, name)
      is_method = held.any(value => @is_method(value))
      if is_method { fits.lines.add(line.line) }

      // A library's function is called too, in case it's a screen update.
      if is_method or held.any(value => value is :library(_)) { methods.add(name) }

      // A lambda that's a method gets its self from the class.
      for value in held {
        if value is :function(Closure { function, .. })
            and program.functions[function].variable is none {
          _ = fits.functions.swap_remove(function)
        }
      }
    }
  }

  if methods.is_empty() { return }
  for ancestor in @ancestors([class_value(class)], :written) {
    members = namespace_of(program, ancestor)?.members else continue
    fits.holders.extend(methods.filter_map(name => members.get(name)))
  }

  made = @instances_of(class).filter(instance => not @is_stand_in(instance))
  is_made = made.any(instance => instance.class == class)
  fits.classes[class] = FittedClass {
    methods,
    is_made,
    stored_by_subclasses: if is_made or made.is_empty() {
      none
    } else {
      @stored_names(made).difference(member_names)
    },
  }
}

fn Tracer.held_by(edit self, class: ClassId, name: Str) -> List<Value> {
  members = @members_of(@constant(class_value(class)), name)
  while @advance() {}  // The exhibit itself may never have looked this name up.
  @cells.values_in(members)
}

fn Tracer.is_method(edit self, member: Value) -> Bool {
  @is_descriptor(member)
    or member is :method(_, _) | :partial(_, _, _) | :paused(_) | :listed(_, _)
    or (member is :object(Object { class, site: some(_) })
      and @defines([class_value(class)], "__call__"))
}
