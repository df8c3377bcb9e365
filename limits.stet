// Combines restrictions from several levels of authority, and finds each setting's effective value.

pub module

must only panic explicitly

import ./core/allowed
import ./core/chart
import ./core/clash
import ./core/combined
import ./core/hierarchy
import ./core/lists
import ./core/policy
import ./core/problem
import ./core/range
import ./core/resolution
import ./core/restriction
import ./core/rulebook
import ./core/setting
import ./core/step

// A tree of levels, with their restrictions and preferences. Most programs start here.
pub type Hierarchy = hierarchy.Hierarchy

// One setting's restrictions from one chain of levels, combined.
pub type Limits = combined.Limits

// What a caller passes in.
pub type Setting = setting.Setting
pub type Kind = setting.Kind
pub type Options = setting.Options
pub type Policy = policy.Policy
pub type ListPolicy = setting.ListPolicy
pub type Value = restriction.Value
pub type Restriction = restriction.Restriction
pub type StepSize = restriction.StepSize
pub type Rule = restriction.Rule
pub type Change = rulebook.Change
pub type Step = step.Step

// What a caller gets back.
pub type Resolution = resolution.Resolution
pub type Adjustment = resolution.Adjustment
pub type ClashReport = hierarchy.ClashReport
pub type Impact = hierarchy.Impact
pub type SettingImpact = hierarchy.SettingImpact
pub type Outcome = hierarchy.Outcome

// The legal values, as `Limits.allowed` describes them.
pub type Allowed = allowed.Allowed
pub type Range = range.Range
pub type Stride = range.Stride
pub type Numbers = allowed.Numbers
pub type Choices = allowed.Choices
pub type Lists = lists.Lists

// What a call can fail with.
pub type Clash = clash.Clash
pub type Problem = problem.Problem
pub type Refusal = step.Refusal
pub type Reason = step.Reason

// Who is under whom, as the claims about a reorganization describe it.
pub type Chart = chart.Chart
