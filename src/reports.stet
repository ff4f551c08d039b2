// What managers are shown about a release.
import json { Json }
import ./state { ReleaseId, State }
import ./version { Version }

pub data Summary is Json {
  feature: Text,
  min_app_version: Version,
  cluster_size: Int,
  seed: Int,
  incompatible_with: List<Text>,
  target: Int,
  limit: Int,
  audience: Int,
  comparison: Int,
}

pub fn summary(state: State, id: ReleaseId) -> Summary {
  release = state.release(id)
  Summary {
    feature: id.feature,
    min_app_version: release.terms.min_app_version,
    cluster_size: release.terms.cluster_size,
    seed: release.terms.seed,
    incompatible_with: state.incompatible_with(id),
    target: release.goal.target,
    limit: release.goal.limit,
    audience: state.audience_size(id),
    comparison: state.comparison.count_under(id),
  }
}
