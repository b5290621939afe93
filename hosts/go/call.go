package copperline

// #cgo LDFLAGS: ${SRCDIR}/lib/libcopperline.a
// #include <stdlib.h>
// #include "lib/copperline.h"
//
// // Go sees a C union as plain bytes, so C finds its members.
// static copperline_Loading *loaded(copperline_LoadingOrProblem *r) { return &r->ok; }
// static copperline_Problem *load_problem(copperline_LoadingOrProblem *r) { return &r->failed; }
// static copperline_Diagnosis *diagnosed(copperline_DiagnosisOrProblem *r) { return &r->ok; }
// static copperline_Problem *diagnose_problem(copperline_DiagnosisOrProblem *r) { return &r->failed; }
// static copperline_PlanCheck *checked(copperline_PlanCheckOrProblem *r) { return &r->ok; }
// static copperline_Problem *check_problem(copperline_PlanCheckOrProblem *r) { return &r->failed; }
// static int64_t bad_tone(copperline_Problem *p) { return p->bad_tone; }
// static int64_t bad_plan(copperline_Problem *p) { return p->bad_plan; }
import "C"

import (
	_ "embed"
	"errors"
	"runtime"
	"unsafe"
)

// Go's cache doesn't look at an archive in LDFLAGS. Embedding it makes Go notice each new build.
//
//go:embed lib/libcopperline.a
var _ string

// A call holds the memory for one use of the library. Results are copied out before it ends.
type call struct {
	heap   *C.copperline_Heap
	blocks []unsafe.Pointer
}

func startCall() *call {
	// The reason that a call stopped is kept by its thread.
	runtime.LockOSThread()
	c := &call{}
	c.heap = allocate[C.copperline_Heap](c, 1)
	return c
}

func (c *call) end() {
	C.copperline_free_heap(c.heap)
	for _, block := range c.blocks {
		C.free(block)
	}
	runtime.UnlockOSThread()
}

// allocate returns zeroed C memory for count values, which lasts until the call ends.
func allocate[T any](c *call, count int) *T {
	size := max(count, 1) * int(unsafe.Sizeof(*new(T)))
	block := C.malloc(C.size_t(size))
	c.blocks = append(c.blocks, block)
	clear(unsafe.Slice((*byte)(block), size))
	return (*T)(block)
}

func toC[From, To any](c *call, items []From, convert func(From) To) (*To, C.size_t) {
	data := allocate[To](c, len(items))
	converted := unsafe.Slice(data, len(items))
	for i, item := range items {
		converted[i] = convert(item)
	}
	return data, C.size_t(len(items))
}

func fromC[From, To any](data *From, size C.size_t, convert func(*From) To) []To {
	items, converted := unsafe.Slice(data, size), make([]To, size)
	for i := range items {
		converted[i] = convert(&items[i])
	}
	return converted
}

func (c *call) load(tones []Tone, profile Profile) (Loading, error) {
	result := allocate[C.copperline_LoadingOrProblem](c, 1)
	if C.copperline_try_load(c.heap, c.tones(tones), c.profile(profile), result) != C.copperline_RETURNED {
		return Loading{}, stopped()
	}
	if result.kind != C.copperline_LoadingOrProblem_ok {
		return Loading{}, c.inputError(C.load_problem(result))
	}
	return loadingFromC(C.loaded(result)), nil
}

func (c *call) diagnose(tones []Tone, profile Profile) (Diagnosis, error) {
	result := allocate[C.copperline_DiagnosisOrProblem](c, 1)
	if C.copperline_try_diagnose(c.heap, c.tones(tones), c.profile(profile), result) != C.copperline_RETURNED {
		return Diagnosis{}, stopped()
	}
	if result.kind != C.copperline_DiagnosisOrProblem_ok {
		return Diagnosis{}, c.inputError(C.diagnose_problem(result))
	}
	return diagnosisFromC(C.diagnosed(result)), nil
}

func (c *call) checkPlans(tones []Tone, profile Profile, plans []int64) (PlanCheck, error) {
	result := allocate[C.copperline_PlanCheckOrProblem](c, 1)
	if C.copperline_try_check_plans(c.heap, c.tones(tones), c.profile(profile), c.rates(plans), result) != C.copperline_RETURNED {
		return PlanCheck{}, stopped()
	}
	if result.kind != C.copperline_PlanCheckOrProblem_ok {
		return PlanCheck{}, c.inputError(C.check_problem(result))
	}
	return planCheckFromC(C.checked(result)), nil
}

func (c *call) tones(tones []Tone) C.copperline_ToneSlice {
	data, size := toC(c, tones, func(tone Tone) C.copperline_Tone {
		return C.copperline_Tone{
			loss_db:          C.double(tone.LossDB),
			noise_dbm_per_hz: C.double(tone.NoiseDBmPerHz),
			limit_dbm_per_hz: C.double(tone.LimitDBmPerHz),
			is_forbidden:     C.bool(tone.Forbidden),
			is_pilot:         C.bool(tone.Pilot),
		}
	})
	return C.copperline_ToneSlice{data: data, size: size}
}

func (c *call) profile(profile Profile) *C.copperline_Profile {
	data, size := toC(c, profile.AllowedBits, func(bits int) C.int64_t { return C.int64_t(bits) })
	return &C.copperline_Profile{
		tone_spacing_hz:    C.double(profile.ToneSpacingHz),
		symbols_per_second: C.int64_t(profile.SymbolsPerSecond),
		allowed_bits:       C.copperline_IntList{data: data, size: size},
		gap_db:             C.double(profile.GapDB),
		margin_db:          C.double(profile.MarginDB),
		total_limit_dbm:    C.double(profile.TotalLimitDBm),
	}
}

func (c *call) rates(plans []int64) C.copperline_IntSlice {
	data, size := toC(c, plans, func(rate int64) C.int64_t { return C.int64_t(rate) })
	return C.copperline_IntSlice{data: data, size: size}
}

// Results are read where they lie. The fields of an absent branch or loading are unset, and in a
// copy Go's garbage collector would follow whatever was left in them, and end the process.

func loadingFromC(loading *C.copperline_Loading) Loading {
	return Loading{
		Bits:            integersFromC[int](&loading.bits),
		Femtowatts:      integersFromC[int64](&loading.femtowatts),
		TotalBits:       int64(loading.total_bits),
		TotalFemtowatts: int64(loading.total_femtowatts),
		BitsPerSecond:   int64(loading.bits_per_second),
	}
}

func diagnosisFromC(diagnosis *C.copperline_Diagnosis) Diagnosis {
	return Diagnosis{
		Loading:                 loadingFromC(&diagnosis.loading),
		Notches:                 fromC(diagnosis.notches.data, diagnosis.notches.size, notchFromC),
		Branch:                  branchFromC(&diagnosis.branch),
		Interference:            fromC(diagnosis.interference.data, diagnosis.interference.size, interferenceFromC),
		RateWithoutBranch:       int64(diagnosis.rate_without_branch),
		RateWithoutInterference: int64(diagnosis.rate_without_interference),
		RateWithoutBoth:         int64(diagnosis.rate_without_both),
	}
}

func notchFromC(notch *C.copperline_Notch) Notch {
	return Notch{
		FrequencyHz: int64(notch.frequency_hz),
		WidthHz:     int64(notch.width_hz),
		DepthDB:     float64(notch.depth_db),
		LowHz:       int64(notch.low_hz),
		HighHz:      int64(notch.high_hz),
	}
}

func branchFromC(branch *C.copperline_BranchOrNone) *Branch {
	if !branch.is_some {
		return nil
	}
	return &Branch{
		SpacingHz:    int64(branch.value.spacing_hz),
		LengthMeters: float64(branch.value.length_meters),
		Notches:      fromC(branch.value.notches.data, branch.value.notches.size, notchFromC),
	}
}

func interferenceFromC(noise *C.copperline_Interference) Interference {
	return Interference{
		LowHz:  int64(noise.low_hz),
		HighHz: int64(noise.high_hz),
		PeakHz: int64(noise.peak_hz),
		RiseDB: float64(noise.rise_db),
	}
}

func planCheckFromC(check *C.copperline_PlanCheck) PlanCheck {
	return PlanCheck{
		Diagnosis: diagnosisFromC(&check.diagnosis),
		Answers:   fromC(check.answers.data, check.answers.size, answerFromC),
	}
}

var verdicts = [...]Verdict{
	C.copperline_Verdict_now:                  Now,
	C.copperline_Verdict_either:               Either,
	C.copperline_Verdict_without_branch:       WithoutBranch,
	C.copperline_Verdict_without_interference: WithoutInterference,
	C.copperline_Verdict_without_both:         WithoutBoth,
	C.copperline_Verdict_out_of_reach:         OutOfReach,
}

func answerFromC(answer *C.copperline_Answer) Answer {
	converted := Answer{
		Verdict:                 verdicts[answer.verdict],
		SpareTenths:             tenthsFromC(&answer.spare_tenths),
		SpareTenthsAfterRepairs: tenthsFromC(&answer.spare_tenths_after_repairs),
	}
	if answer.loading.is_some {
		loading := loadingFromC(&answer.loading.value)
		converted.Loading = &loading
	}
	return converted
}

func tenthsFromC(figure *C.copperline_IntOrNone) *int {
	if !figure.is_some {
		return nil
	}
	tenths := int(figure.value)
	return &tenths
}

func integersFromC[T int | int64](list *C.copperline_IntList) []T {
	return fromC(list.data, list.size, func(n *C.int64_t) T { return T(*n) })
}

func (c *call) inputError(problem *C.copperline_Problem) error {
	text := allocate[C.copperline_Text](c, 1)
	if C.copperline_try_describe(c.heap, problem, text) != C.copperline_RETURNED {
		return stopped()
	}
	err := &InputError{Tone: -1, Message: C.GoStringN(text.data, C.int(text.size))}
	switch problem.kind {
	case C.copperline_Problem_bad_tone:
		err.Tone = int(C.bad_tone(problem))
	case C.copperline_Problem_too_many_plans:
		return &PlanError{InputError: *err, Plan: -1}
	case C.copperline_Problem_bad_plan:
		return &PlanError{InputError: *err, Plan: int(C.bad_plan(problem))}
	}
	return err
}

func stopped() error {
	return errors.New("copperline stopped: " + C.GoString(C.copperline_stopped()))
}
