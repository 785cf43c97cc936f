// Takes a vat of chocolate through melting, cooling and holding, by switching its relays.

pub module

must not panic

import ./circuit
import ./controller
import ./pid
import ./pulse
import ./relay
import ./stages
import ./trial
import ./units
import ./vat
import ./watchdog

pub type Celsius = units.Celsius
pub type Percent = units.Percent
pub type Switches = units.Switches

pub type Controller = controller.Controller

pub type Gain = pid.Gain
pub type Tuning = pid.Tuning
pub type Pid = pid.Pid
pub type Mode = pid.Mode
pub type OutsideLimits = pid.OutsideLimits

pub type CycleTicks = relay.CycleTicks
pub type Relay = relay.Relay

pub type SharedCircuit = circuit.SharedCircuit

pub type Stage = stages.Stage
pub type RecipeCelsius = stages.RecipeCelsius
pub type Recipe = stages.Recipe
pub type Progress = stages.Progress

pub type StopTicks = watchdog.StopTicks
pub type Watchdog = watchdog.Watchdog

pub type TrialTicks = pulse.TrialTicks
pub type TrialStatus = trial.TrialStatus
pub type TrialFailure = trial.TrialFailure
pub type TrialRefusal = controller.TrialRefusal

pub type VatCelsius = vat.VatCelsius
pub type VatSetup = vat.VatSetup
pub type Vat = vat.Vat
