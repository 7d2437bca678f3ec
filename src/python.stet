// Reads Python source with Python's own ast and symtable modules. python.py answers the port.
//
// The answer says how values move, and nothing else: each function is a list of simple steps on
// numbered variables, in which order, conditions and arithmetic are left out.
import ./calls { FunctionId, SiteId }
import ./declarations { Selector }

pub type Variable = Size
pub type ClassId = Size

// A package's module is named after its file, as in "sensors.__init__".
pub data SourceFile { path: Text, module: Text, contents: List<u8> }

// A link that wasn't followed, and its name in an import. If it leads to a folder that was named as
// a source, `read_as` is that folder's package, or is empty if the folder isn't one.
pub data FolderLink { path: Text, module: Text, read_as: Text? }

pub data Program {
  modules: Map<Text, Namespace>,
  // The modules that are links, and what each was read as.
  aliases: Map<Text, Text>,
  functions: List<Function>,
  classes: List<Class>,
  sites: List<Site>,
  // The function that each variable is local to, if any.
  owners: List<FunctionId?>,
  // The calls whose arguments would define a named tuple, if that's what they turn out to call.
  tuple_shapes: Map<SiteId, TupleShape>,
}

// The last fields have defaults. `default_count` is only known if they're written out in the call.
pub data TupleShape { names: List<Text>, default_count: Size? }

// The names in a module or a class.
pub data Namespace {
  members: Map<Text, Variable>,
  // This holds a class's bases, or the modules that a module imports * from.
  bases: Variable,
  // Other names that don't come from those: what methods assign to self, or the built-ins in use.
  own_names: Set<Text>,
}

// `line` and `column` count from 1, and `text` is a short form of what's written there.
pub data Place { path: Text, line: Int, column: Int }
Place is Ordered

pub data Site { place: Place, text: Text, purpose: Purpose }

pub type Purpose =
  | compute
  | act             // A call whose result isn't used.
  | repeat          // What a `for` statement loops over.
  | make_decorator  // The call in `@route("/")`.
  | decorate

// `fields` are the names that are annotated in the class, as a dataclass's are.
pub data Class {
  name: Text,
  site: SiteId,
  namespace: Namespace,
  bases: List<Variable>,  // These are in the order that they're written.
  // The members that hide a later base's. One that's only annotated, or is under an `if`, may not.
  sure_members: Set<Text>,
  metaclass: Variable,
  is_dataclass: Bool,
  fields: Map<Text, Field>,
}

// `variable` holds the default. An InitVar is passed on to __post_init__.
pub data Field { variable: Variable, passing: Passing, is_init_var: Bool }

pub type Passing = positional | keyword_only | not_passed

// A static method or a class method is plain here, since it doesn't take an instance.
pub type FunctionKind = top_level | plain | method(class_id: ClassId)

pub data Function {
  name: Text,
  site: SiteId,
  // This holds it once its decorators are applied. A lambda has none.
  variable: Variable?,
  kind: FunctionKind,
  // A generator or a coroutine, which runs when it's looped over or awaited, and not when it's
  // called.
  is_lazy: Bool,
  has_while_loop: Bool,
  parameters: List<Parameter>,
  more_positional: Variable?,  // *args
  more_named: Variable?,       // **kwargs
  returned: Variable,
  steps: List<Step>,
}

// A keyword-only parameter has no position, and a positional-only one has no keyword.
pub data Parameter { keyword: Text?, position: Size?, variable: Variable }

// `spread` has what's passed with * or **.
pub data Arguments {
  positional: List<Variable>,
  named: List<(Text, Variable)>,
  spread: List<Variable>,
}

// `spelling` is the dotted name as it's written, such as self.label.config.
pub data Attribute { owner: Variable, name: Text, spelling: Text, site: SiteId }

// The part of a named tuple that's taken, counted as Python's `[start:stop]` is.
pub data Span { start: Int, stop: Int? }

pub type Step =
  | assign(to: Variable, source: Variable)
  | define(to: Variable, function: FunctionId)
  | define_class(to: Variable, class_id: ClassId)
  | define_initializer(to: Variable, class_id: ClassId)  // A dataclass's __init__.
  // An assignment in a subclass's body, which makes a member if that's an enum.
  | define_member(to: Variable, class_id: ClassId, name: Text, source: Variable, site: SiteId)
  | load_super(to: Variable, class_id: ClassId, receiver: Variable)
  // The same for `super(Other, self)`, where `named` holds Other.
  | load_named_super(to: Variable, class_id: ClassId, receiver: Variable, named: Variable)
  | load_module(to: Variable, name: Text)
  | load_library(to: Variable, name: Text)
  // It loads the module beside the importing file, unless the list of calls names the library.
  | load_neighbor(to: Variable, name: Text, library: Text)
  // It loads what the exhibit's own modules among `bases` have by that name.
  | inherit(to: Variable, bases: Variable, name: Text)
  | get_attribute(to: Variable, attribute: Attribute)
  | set_attribute(attribute: Attribute, source: Variable)
  | make_container(to: Variable, is_dict: Bool)
  | add_entry(container: Variable, key: Selector?, key_source: Variable, source: Variable)
  // Each of these two does nothing if the source isn't what it's meant for.
  | copy_container(to: Variable, source: Variable, span: Span?)
  | get_tuple_field(to: Variable, source: Variable, position: Size)
  // Each of these five names the method that Python would call, such as __getitem__.
  | get_item(to: Variable, method: Attribute, key: Selector?, span: Span?)
  | set_item(method: Attribute, key: Selector?, key_source: Variable, source: Variable)
  | iterate(to: Variable, method: Attribute, position: Selector?, span: Span?)
  | wait_for(to: Variable, method: Attribute)
  | operate(to: Variable, method: Attribute, operand: Variable)
  | call(to: Variable, callee: Variable, arguments: Arguments, site: SiteId)
  // Whoever draws from this generator expression takes the function's steps from that one to here.
  | repeat_for_items(made: Variable, first_step: Size)

pub data InvalidSource { path: Text, line: Int?, reason: Text }

pub port Python {
  read(files: [SourceFile], links: [FolderLink]) readonly -> Program fails InvalidSource
}
