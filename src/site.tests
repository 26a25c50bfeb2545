// A site with ann, bo and cy on shift, and a breaker whose hasp has two holes.
fn site_with_breaker() -> (Site, PointId) {
  var site = Site.new()
  breaker = site.add_point("breaker", 2)
  for worker in ["ann", "bo", "cy"] { site.arrive(worker) }
  (site, breaker)
}

test "a hasp takes one lock for each hole" {
  var (site, breaker) = site_with_breaker()
  site.lock("ann", breaker)
  expect site.lock("ann", breaker) fails :already_locked(_)
  site.lock("bo", breaker)
  expect site.lock("cy", breaker) fails :hasp_full(_)
  site.unlock("ann", breaker)
  site.lock("cy", breaker)
  expect site.points[breaker].locks == Set.of(["bo", "cy"])
}

test "a worker can't take off someone else's lock" {
  var (site, breaker) = site_with_breaker()
  site.lock("ann", breaker)
  expect site.unlock("bo", breaker) fails :no_own_lock(_)
  expect site.points[breaker].locks == Set.of(["ann"])
}

test "a worker leaves only once their locks are off, and can do nothing after that" {
  var (site, breaker) = site_with_breaker()
  site.lock("ann", breaker)
  expect site.leave("ann") fails :locks_left([_])
  site.unlock("ann", breaker)
  site.leave("ann")
  expect site.lock("ann", breaker) fails :off_shift("ann")
  expect site.unlock("ann", breaker) fails :off_shift("ann")
  expect site.leave("ann") fails :off_shift("ann")
}
