// Functions under @cache, @lru_cache or @cached_property, whose bodies may not be run again.
part of rehearsal

const default_cache_size = 128

type Cache {
  size: Int?,  // The calls that it surely has room for, or none if there's no limit.
  matching: Matching = :by_equality,  // A property's cache goes by its instance's identity.
  is_exact: Bool = true,  // It's known just which calls it has, and in which order.
  calls: List<CachedCall> = [],  // The one that was used last comes last.
}

// Unless it's sure, the call may have ended in an error, or been dropped since.
type CachedCall { arguments: List<Passed>, result: Value, is_sure: Bool, made_in: Stretch }

// Returns a function like this one, with a cache of its own.
fn Rehearsal.with_cache(edit self, function: Value, take cache: Cache) -> Value {
  :function(closure) = function else return function
  @closures.push(Closure { ..@closures[closure], cache })
  :function(@closures.size - 1)
}

// It's given a function, or options as in @lru_cache(8), and then the function.
fn Rehearsal.call_lru_cache(edit self, arguments: [Passed]) -> Value fails Stop {
  size = arguments.first_where(
    argument => argument.passing is :by_position | :unpacked | :by_name("maxsize")
  )?.value else Value.constant("{default_cache_size}", true)

  match size {
    :function(_) | :object(_) => @with_cache(size, Cache { size: default_cache_size })
    :nothing => :outside("functools.cache")
    :constant(spelling, _) => :cache_maker(spelling.to_int())
    _ if arguments.all(argument => argument.passing is :by_name(_)) => :cache_maker(none)
    else => @skip_call(arguments)
  }
}

fn Rehearsal.call_cached(edit self, closure: ClosureId, arguments: [Passed]) -> Value fails Stop {
  var cached: Value? = none
  for at, earlier in reverse @closures[closure].own_cache().calls {
    is_same = @is_same_call(@closures[closure].own_cache(), earlier.arguments, arguments)
    if is_same == false { continue }
    if is_same == true and earlier.is_sure and earlier.made_in.runs_whenever(@stretch()) {
      result = copy earlier.result
      @use_again(closure, at)
      return result
    }

    cached = earlier.result.either(cached else earlier.result)
  }

  (steps, first_risk) = (@certainty.unknown_steps, @risks.size)
  result = if cached is some(value) {
    @maybe_get(rehearsal => rehearsal.call_body(closure, arguments).either(value)).0
  } else {
    @call_body(closure, arguments)
  }

  // A call that ends in an error isn't cached, and a handler may hide that it did.
  if @risks[first_risk..].any(risk => risk.depends_on == @certainty.doubt?.place) { return result }
  is_sure = @certainty.guard is none or @certainty.unknown_steps == steps
  made_in = @stretch().given(@scopes[@closures[closure].scope].made_in)
  @cache_call(
    closure,
    CachedCall { arguments, result, is_sure, made_in },
    may_be_cached: cached is not none,
  )
  result
}

fn Closure.own_cache(self) -> edit Cache { @cache else panic("the function is cached") }

fn Rehearsal.use_again(edit self, closure: ClosureId, at: Int) {
  is_certain = @is_certain_for(@closures[closure].scope)
  edit cache = @closures[closure].own_cache()
  if is_certain { cache.calls.push(cache.calls.remove(at)) } else { cache.is_exact = false }
}

fn Rehearsal.cache_call(edit self, closure: ClosureId, take call: CachedCall, may_be_cached: Bool) {
  edit cache = @closures[closure].own_cache()
  if may_be_cached or not call.is_sure or call.made_in is not :sure { cache.is_exact = false }
  cache.calls.push(call)
  if cache.size is some(size) and cache.calls.size > size {
    if cache.is_exact { _ = cache.calls.remove(0) } else { cache.doubt_calls() }
  }
}

fn Cache.doubt_calls(edit self) {
  @is_exact = false
  for edit call in @calls { call.is_sure = false }
}

// With an instance, it drops just that one's value, as `del` does for a cached property.
fn Rehearsal.clear_cache(edit self, closure: ClosureId, instance: read Value? = none) {
  is_certain = @is_certain_for(@closures[closure].scope)
  edit cache = @closures[closure].own_cache()
  if not is_certain or instance is some(:object(:instance(_, none))) { return cache.doubt_calls() }
  cache.calls.retain(call => instance is some(own) and call.arguments[0].value != own)
}

// Returns none if only a real run could tell.
fn Rehearsal.is_same_call(self, cache: Cache, first: [Passed], second: [Passed]) -> Bool? {
  if first.any(argument => argument.passing is :unpacked)
      or second.any(argument => argument.passing is :unpacked) {
    return none
  }

  if first.size != second.size { return false }

  var is_known = true
  for at, argument in first {
    if argument.passing != second[at].passing { return false }
    match @are_same(argument.value, second[at].value, cache.matching) {
      some(is_same) => if not is_same { return false }
      none => is_known = false
    }
  }

  if is_known { true } else { none }
}
